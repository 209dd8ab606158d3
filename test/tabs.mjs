#!/usr/bin/env node
// A page test's tabs hear of each other's saves at once. These are Chromium's own, which don't.
import assert from "node:assert/strict"
import { setTimeout as sleep } from "node:timers/promises"
import { withChromium } from "./chromium.mjs"

// This runs in each page.
function prepare() {
  skipPainting()

  // A walk is then over at once.
  const matches = matchMedia
  window.matchMedia = query => matches(query.includes("reduced-motion") ? "all" : query)
}

const press = (tab, ...names) => tab.run(async names => {
  for (const name of names) (await until(() => control(name))).click()
}, names)

const gameOn = tab => tab.run(async () => {
  await untilDrawn()
  const all = selector => [...document.querySelectorAll(selector)]
  return {
    heard: all(".heard").map(it => it.textContent),
    left: document.body.textContent.match(/(\d) exits? left/)?.[1],
    crosses: all(".chalk").map(it => it.closest("[id^=stall-]").id),
    rings: all(".ring").length,
  }
})

// Another tab's save takes a moment to arrive.
async function expectGame(tab, expected, when) {
  const isThere = async () => JSON.stringify(await gameOn(tab)) === JSON.stringify(expected)
  for (let tries = 0; tries < 100 && !await isThere(); tries++) await sleep(50)
  assert.deepEqual(await gameOn(tab), expected, when)
}

// The exit is made while the loading tab is held still, just after it has first read the games.
async function moveDuringLoad(openTab, market) {
  const [playing, loading] = [await openTab(), await openTab()]
  await playing.visit("noon-6")
  await press(
    playing, "Pass between Bisi and Coco", "Pass between Fatou and Gifty",
    "Pass between Fatou and Jojo", "Pass between Ife and Jojo", "Leave by Drum Gate",
  )

  await loading.send("Page.addScriptToEvaluateOnNewDocument", { source: `(${stallAtFirstRead})()` })
  await playing.run(() => { new BroadcastChannel("read").onmessage = () => window.hasRead = true })
  await loading.visit(market)
  await playing.run(() => until(() => window.hasRead))
  await press(playing, "An outrage! Storm off", "Chalk out Ama")
  await gameOn(loading)
  await sleep(2000)

  const played = { heard: ["Cried between Bisi and Coco."], left: "4", crosses: ["stall-0"], rings: 0 }
  assert.deepEqual(await gameOn(playing), played, `after ${market} has loaded`)
  if (market === "noon-6") await expectGame(loading, played, "in the tab that loaded")
  await playing.send("Page.navigate", { url: "about:blank" })
  await playing.visit("noon-6")
  await expectGame(playing, played, "after a reload")
}

function stallAtFirstRead() {
  const getItem = Storage.prototype.getItem
  Storage.prototype.getItem = function (key) {
    const text = getItem.call(this, key)
    if (key === "visits") {
      Storage.prototype.getItem = getItem
      new BroadcastChannel("read").postMessage("")
      for (const end = Date.now() + 1000; Date.now() < end;);
    }

    return text
  }
}

const threeExits = [
  "Pick up emerald fish", "Go round the outside of Bisi", "Pass between Ama and Bisi",
  "Pass between Efua and Fatou", "Pass between Efua and Ife", "Leave by Kola Gate",
  "An outrage! Storm off",
  "Go round the outside of Coco", "Pass between Coco and Dede", "Pass between Gifty and Hawa",
  "Pass between Kemi and Lami", "Leave by River Gate", "An outrage! Storm off",
  "Pick up violet fans", "Pass between Bisi and Coco", "Leave by Kola Gate", "An outrage! Storm off",
]

const absences = {
  "at another site": {
    leave: tab => tab.send("Page.navigate", { url: "data:text/html,Elsewhere" }),
    async comeBack(tab) {
      const { entries, currentIndex } = await tab.send("Page.getNavigationHistory")
      await tab.send("Page.navigateToHistoryEntry", { entryId: entries[currentIndex - 1].id })
      await sleep(500)
    },
  },
  frozen: {
    leave: tab => tab.send("Page.setWebLifecycleState", { state: "frozen" }),
    comeBack: tab => tab.send("Page.setWebLifecycleState", { state: "active" }),
  },
}

async function washWhileAway(openTab, absence) {
  const away = await openTab()
  await away.visit("noon-1")
  await press(away, ...threeExits, "Chalk out Fatou", "Check my chalk")
  assert.equal((await gameOn(away)).rings, 1)
  await away.run(() => { window.isKept = true })
  await absences[absence].leave(away)

  const other = await openTab()
  await other.visit("noon-1")
  await press(
    other, "I know who has the twin", "Suspect Fatou", "Stride to Fatou", "Wash the square and replay",
  )

  await other.visit("noon-2")
  await other.run(() => until(() => document.querySelector("input").value === "2"))
  await press(other, "Chalk out Lami")
  await absences[absence].comeBack(away)
  assert(await away.run(() => window.isKept), `the page wasn't kept while it was ${absence}`)
  const washed = { heard: [], left: "5", crosses: [], rings: 0 }
  await expectGame(away, washed, `in a tab that was ${absence}`)
  await press(away, "Chalk out Ama")
  await other.visit("noon-1")
  await expectGame(other, { ...washed, crosses: ["stall-0"] }, `after a tab was ${absence}`)
}

await withChromium(prepare, async inProfile => {
  for (const market of ["morning-1", "noon-6"]) {
    await inProfile(openTab => moveDuringLoad(openTab, market))
  }

  for (const absence in absences) await inProfile(openTab => washWhileAway(openTab, absence))
})
