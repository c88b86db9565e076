#!/usr/bin/env node
// Prints the built page to PDF, and reads the tables back. A page test's print styles can't stand in
// for this, since they show rows that a real printout may lack.
import assert from "node:assert/strict"
import { withTab } from "./support/chromium.mjs"
import { textsOf } from "./support/pdf.mjs"

const settings = {
  panel_width: 1830, panel_height: 1200, post_width: 100, post_depth: 600, hole_width: 250,
  clearance: 30, safe_gap: 100, bag: "kg_25", style: "even", uses_boards: false, dog_name: "",
}

// A level yard, with its corners in meters.
function yard(points, is_closed) {
  const corners = points.map(([x, y]) => ({ point: { x: 1000 * x, y: 1000 * y }, height: 0 }))
  return { units: "metric", settings, corners, is_closed, gates: [], pins: [], trees: [], spots: [] }
}

function rectangle(width, depth) { return yard([[0, 0], [width, 0], [width, depth], [0, depth]], true) }

// Returns the name of each row that's on paper.
async function printedRows(tab) {
  const texts = textsOf(await tab.print())
  const under = (heading, next) => texts.slice(texts.lastIndexOf(heading), texts.lastIndexOf(next))
  const isSpan = text => /^[A-Z]+\d*–[A-Z]+\d*$/.test(text)
  return {
    posts: under("Posts", "Panels").filter(text => /^[A-Z]+\d*$/.test(text)),
    panels: under("Panels", "Runs").filter(isSpan),
  }
}

// `bays` has the number in each run of a rectangle.
function rowsOf(bays) {
  const posts = bays.flatMap((count, run) => {
    return Array.from({ length: count }, (_, i) => `${"ABCD"[run]}${i || ""}`)
  })

  return { posts, panels: posts.map((post, i) => `${post}–${posts[i + 1] ?? "A"}`) }
}

function choose(tab, label) {
  const tabs = "[...document.querySelectorAll('[role=tab]')]"
  return tab.act(`${tabs}.find(it => it.textContent === "${label}").click()`)
}

async function scrollThrough(tab) {
  for (const part of [0.25, 0.5, 0.75]) await tab.act(`scrollTo(0, ${part} * document.body.scrollHeight)`)
}

await withTab(process.env.SITE, async tab => {
  for (const [plan, bays, count] of [
    [rectangle(50, 40), [26, 21, 26, 21], 94],
    [rectangle(250, 240), [130, 125, 130, 125], 510],
  ]) {
    const whole = rowsOf(bays)
    assert.equal(whole.posts.length, count)
    await tab.open(plan)
    assert.deepEqual(await printedRows(tab), whole, `${count} posts, straight after loading`)
    await choose(tab, "Posts")
    await scrollThrough(tab)
    await choose(tab, "Panels")
    assert.deepEqual(await printedRows(tab), whole, `${count} posts, after a change of tabs`)
  }
})
