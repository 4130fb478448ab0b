// Driving the game.

// Between them, their first mornings have every custom, and every kind of border on every side.
export const countries = [1, 5, 23, 24, 26, 27, 45]

// A day that ended with a guess. Every island grows from this cell, so it's land in any country.
export const finishedDay = { pin: { column: 4, row: 3 }, is_over: true }

// This runs in the page.
export async function settle(selector, text) {
  for (let tries = 0; !document.querySelector(selector)?.textContent.includes(text); tries++) {
    if (tries === 6000) throw new Error(`"${text}" never appeared`)
    await new Promise(resolve => setTimeout(resolve, 10))
  }
  for (const animation of document.getAnimations()) animation.cancel()
}

// Saves a day as another tab would, which is quicker than walking it.
export async function skipTo(tab, country, today, past = []) {
  await tab.run(newValue => {
    localStorage.setItem("journal", newValue)
    const change = { key: "journal", newValue, storageArea: localStorage }
    dispatchEvent(new StorageEvent("storage", change))
  }, JSON.stringify({ tours: [{ country, past, today }] }))
}

export async function visit(tab, country) {
  await tab.visit(`/?country=${country}`)
  await tab.run(settle, ".atlas", "Atlas of")
}

export async function walk(tab, country, moves) {
  await skipTo(tab, country, { moves })
  await tab.run(settle, ".daylight", moves.length < 12 ? `${12 - moves.length} miles` : "Too dark")
}

// What the road's picture says that it shows, such as "Upswept eaves".
export async function labelsInView(tab) {
  const label = await tab.run(() => document.querySelector(".picture").ariaLabel)
  return label.replace("In view: ", "").split(", ")
}

export async function press(tab, selector, text = "") {
  await tab.run(settle, `body:has(${selector})`, text)
  await tab.run((selector, text) => {
    [...document.querySelectorAll(selector)].find(it => it.textContent.includes(text))
      .dispatchEvent(new MouseEvent("click", { bubbles: true }))
  }, selector, text)
}

export async function openTheTour(tab) {
  await visit(tab, 4242)
  await skipTo(tab, 4242, finishedDay, Array(4).fill(finishedDay))
  await tab.run(settle, ".progress", "Morning 5")
  await press(tab, ".atlas .primary:enabled", "See the tour")
  await tab.run(settle, "dialog", "Five mornings")
}
