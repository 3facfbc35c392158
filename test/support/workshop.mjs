// Works the built page's own controls.
export const drawn =
  "new Promise((done) => requestAnimationFrame(() => requestAnimationFrame(done)))"

// Stops the disc's spinning, which would keep painting the mirror. Stepping to a flash does that
// whether or not the disc was spinning, and "Hold" is only there if it was.
export const stopSpinning = (tab) => tab.click("[aria-label='Next flash']")

// The disc's outer ring needs a new name, which shows that it has been opened.
export async function open(tab, disc) {
  await tab.run(`{
    const chosen = new DataTransfer()
    chosen.items.add(new File([${JSON.stringify(JSON.stringify(disc))}], "disc.json"))
    const field = document.querySelector("input[type=file]")
    field.files = chosen.files
    field.dispatchEvent(new Event("change", { bubbles: true }))
  }`)

  await tab.expect("document.querySelector('.lane strong').textContent", disc.rings[0].animal.name)
}

// The whole disc, as it's saved to a file. The file goes no further than the page.
export async function savedDisc(tab) {
  await tab.command("Page.setDownloadBehavior", { behavior: "deny" })
  const text = await tab.run(`new Promise((done) => {
    const real = URL.createObjectURL
    URL.createObjectURL = (file) => {
      URL.createObjectURL = real
      done(file.text())
      return real(file)
    }

    document.querySelector("[aria-label='Save to a file']").click()
  })`)

  return JSON.parse(text)
}
