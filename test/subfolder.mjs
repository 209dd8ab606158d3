#!/usr/bin/env node
// A page test serves the site at the top. Here it's in a subfolder, with nothing outside that.
import assert from "node:assert/strict"
import { withChromium } from "./chromium.mjs"

// This runs in the page, since a browser with no window needn't ask for the icon itself.
async function iconWidth() {
  await untilDrawn()
  const icon = new Image()
  icon.src = document.querySelector("link[rel=icon]").href
  return icon.decode().then(() => icon.width, () => 0)
}

await withChromium(() => {}, inProfile => inProfile(async openTab => {
  const tab = await openTab()
  await tab.visit("noon-1")
  assert(await tab.run(iconWidth) > 0, "the icon doesn't load")
}))
