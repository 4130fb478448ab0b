// A script reports every fault that it finds, and fails at the end.

export function fail(message) {
  console.error(message)
  process.exitCode = 1
}

export const percent = share => `${(share * 100).toFixed(1)}%`
