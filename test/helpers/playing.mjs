// Driving the game.

// Between them, their first mornings have every custom, and every kind of border on every side.
export const countries = [1, 5, 23, 24, 26, 27, 45]

// This runs in the page.
export async function settle(selector, text) {
  for (let tries = 0; !document.querySelector(selector)?.textContent.includes(text); tries++) {
    if (tries === 6000) throw new Error(`"${text}" never appeared`)
    await new Promise(resolve => setTimeout(resolve, 10))
  }
  for (const animation of document.getAnimations()) animation.cancel()
}

// Saves a day as another tab would, which is quicker than walking it.
export async function skipTo(tab, country, today, past = []) {
  await tab.run(newValue => {
    localStorage.setItem("journal", newValue)
    const change = { key: "journal", newValue, storageArea: localStorage }
    dispatchEvent(new StorageEvent("storage", change))
  }, JSON.stringify({ tours: [{ country, past, today }] }))
}

export async function visit(tab, country) {
  await tab.visit(`/?country=${country}`)
  await tab.run(settle, ".atlas", "Atlas of")
}

export async function press(tab, selector, text = "") {
  await tab.run(settle, `body:has(${selector})`, text)
  await tab.run((selector, text) => {
    [...document.querySelectorAll(selector)].find(it => it.textContent.includes(text))
      .dispatchEvent(new MouseEvent("click", { bubbles: true }))
  }, selector, text)
}

export async function openTheTour(tab) {
  const guessed = { pin: { column: 4, row: 3 }, is_over: true }
  await visit(tab, 4242)
  await skipTo(tab, 4242, guessed, Array(4).fill(guessed))
  await tab.run(settle, ".progress", "Morning 5")
  await press(tab, ".atlas .primary:enabled", "See the tour")
  await tab.run(settle, "dialog", "Five mornings")
}
