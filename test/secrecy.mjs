#!/usr/bin/env node
// A page test can read an attribute only by its name. So this plays the pairs of markets of
// site/src/secrecy.tests on the built site, and compares their whole markup and every note.
import assert from "node:assert/strict"
import { readFile } from "node:fs/promises"
import { withChromium } from "./chromium.mjs"

const pairs = JSON.parse(await readFile(new URL("../site/src/secrecy.json", import.meta.url)))

// The next three functions run in the page.

// The clock moves only in `wait`, so that two walks are drawn at the same moments.
function prepare() {
  const timers = new Map()
  let now = 0, lastId = 0
  performance.now = Date.now = () => now
  window.setTimeout = (run, ms = 0) => (timers.set(++lastId, { at: now + ms, run }), lastId)
  window.requestAnimationFrame = draw => setTimeout(() => draw(now), 100 - now % 100)
  window.clearTimeout = window.cancelAnimationFrame = id => timers.delete(id)
  window.wait = async ms => {
    for (const end = now + ms; now < end;) {
      await pause(0)
      now += 50
      for (const [id, timer] of [...timers]) if (timer.at <= now && timers.delete(id)) timer.run()
    }

    await pause(0)
  }

  window.opened = async () => {
    await untilDrawn()
    await wait(200)
  }

  skipPainting()
  window.notes = []
  const start = OscillatorNode.prototype.start
  OscillatorNode.prototype.start = function (when) {
    notes.push(`${this.frequency.value} Hz at ${now} ms`)
    start.call(this, when)
  }
}

async function stalls() {
  await opened()
  const parts = "[class^=ground-], .sheet:has(.booth, #stall-0), .stall-buttons"
  return [...document.querySelectorAll(parts)].map(part => part.outerHTML)
}

// Gives all that's drawn and played after each click and each frame, until the verdict.
async function play({ rival, exits }) {
  const moments = []
  const labels = part => [...document.querySelectorAll(`${part} button`)].map(it => it.ariaLabel)

  // The skyline and the harmless bolts' prints are public, and do differ between the seeds.
  function record(step) {
    const page = document.documentElement.cloneNode(true)
    page.querySelector("[class^=town-]").replaceChildren()
    for (const [part, name] of [[".swatch", "aria-label"], ["g", "class"], ["path", "d"]]) {
      for (const element of page.querySelectorAll(`.harmless ${part}`)) element.removeAttribute(name)
    }

    moments.push({ step, markup: page.outerHTML, notes: notes.splice(0) })
  }

  async function click(name, isOver = () => true) {
    control(name).click()
    do {
      await wait(100)
      if (document.querySelector(".verdict")) return
      record(name)
    } while (!isOver())
  }

  await opened()
  record("opening")
  for (const name of ["Sound", "How to play", "To market", `Chalk out ${rival}`]) await click(name)

  // Every bolt is crossed out everywhere, so some crosses are wrong, and in different places.
  await click("[role=switch]")
  for (const bolt of labels(".bolts").reverse()) {
    await click(bolt)
    for (const stall of document.querySelectorAll(".stall-buttons [aria-pressed=false]")) {
      await click(`#${stall.id}`)
    }
  }

  for (const [cloth, steps] of exits) {
    await click(`Pick up ${cloth}`)
    for (const step of steps) await click(`#junction-${step}`)
    await click("An outrage! Storm off", () => !document.querySelector(".billows"))
  }

  await click(document.querySelector(".notebook button").textContent)
  for (const bolt of labels(".bolts")) {
    await click(bolt)
    await click(labels(".stall-buttons")[0])
    for (const i of labels(".stall-buttons").keys()) {
      await click("Ask about a stall")
      await click(`#stall-button-${i}`)
    }
  }

  for (const name of ["Ask your niece", "I know who has the twin"]) await click(name)
  await click(`Suspect ${rival}`)
  await click(`Stride to ${rival}`, () => false)
  return { moments, verdict: document.querySelector(".verdict h2").textContent }
}

function expectSameMarkup(one, other, where) {
  if (one === other) return
  const [tags, otherTags] = [one, other].map(markup => markup.split(/(?=<)/))
  const at = tags.findIndex((tag, i) => tag !== otherTags[i])
  assert.fail(`${where}, one market has\n  ${tags[at]}\nand the other\n  ${otherTags[at]}`)
}

await withChromium(prepare, async inProfile => {
  const run = (market, act, argument) => inProfile(async openTab => {
    const tab = await openTab()
    await tab.visit(market)
    return tab.run(act, argument)
  })

  for (const pair of pairs) {
    const one = await run(pair.markets[0], play, pair)
    const other = await run(pair.markets[1], play, pair)
    assert.equal(one.moments.length, other.moments.length)
    for (const [i, { step, markup, notes }] of one.moments.entries()) {
      const where = `In ${pair.markets.join(" and ")}, after "${step}"`
      expectSameMarkup(markup, other.moments[i].markup, where)
      assert.deepEqual(notes, other.moments[i].notes, `${where}, the sound differs`)
    }

    assert(one.moments.some(moment => moment.notes.length > 0), "nothing was heard")
    assert(one.moments.some(moment => moment.markup.includes("can’t be at")), "nothing was asked")
    assert(one.moments.some(moment => moment.markup.includes("is ringed")), "nothing was checked")
    assert.equal(one.verdict, "She salutes you as an equal")
    assert.equal(other.verdict, "She keeps her crown")
    console.log(`${pair.markets.join(" and ")} are alike at ${one.moments.length} moments`)
  }

  // Fatou has the twin in the first of these, and Efua in the second.
  const [one, other] = [await run("noon-1", stalls), await run("noon-2027", stalls)]
  assert.equal(one.length, 4)
  expectSameMarkup(one.join(""), other.join(""), "In noon-1 and noon-2027, before any exit")
})
