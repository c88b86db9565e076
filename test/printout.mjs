#!/usr/bin/env node
// Prints the built page to PDF, and reads the tables back. A page test's print styles can't stand in
// for this, since they show rows that a real printout may lack.
import assert from "node:assert/strict"
import { isDeepStrictEqual } from "node:util"
import { withTab } from "./support/chromium.mjs"
import { tablesOf } from "./support/pdf.mjs"

const settings = {
  panel_width: 1830, panel_height: 1200, post_width: 100, post_depth: 600, hole_width: 250,
  clearance: 30, safe_gap: 100, bag: "kg_25", style: "even", uses_boards: false, dog_name: "",
}

// A level yard, with its corners in meters.
function yard(points, is_closed) {
  const corners = points.map(([x, y]) => ({ point: { x: 1000 * x, y: 1000 * y }, height: 0 }))
  return { units: "metric", settings, corners, is_closed, gates: [], pins: [], trees: [], spots: [] }
}

function rectangle(width, depth) { return yard([[0, 0], [width, 0], [width, depth], [0, depth]], true) }

// Returns the name of each row that's on paper with none of its cells blank.
async function printedRows(tab) {
  const tables = tablesOf(await tab.print())
  const names = heading => {
    const [headings, ...rows] = tables.find(table => table[0][0] === heading)
    return rows.filter(row => row.filter(Boolean).length === headings.length).map(row => row[0])
  }

  return {
    gates: names("Item").filter(name => name.startsWith("Gate")).length,
    posts: names("Post"),
    panels: names("Panel"),
    runs: names("Run"),
  }
}

// `bays` has the number in each run of a rectangle.
function rowsOf(bays) {
  const posts = bays.flatMap((count, run) => {
    return Array.from({ length: count }, (_, i) => `${"ABCD"[run]}${i || ""}`)
  })

  const panels = posts.map((post, i) => `${post}–${posts[i + 1] ?? "A"}`)
  return { gates: 0, posts, panels, runs: ["A–B", "B–C", "C–D", "D–A"] }
}

// An open fence with the most corners that a plan holds. Each run has a gate of its own width, and
// then one panel, so that all four tables are long.
function gatedFence() {
  const name = i => (i < 26 ? "" : name(Math.floor(i / 26) - 1)) + String.fromCharCode(65 + i % 26)
  const runs = Array.from({ length: 99 }, (_, run) => run)
  const plan = yard([...runs, 99].map(i => [3 * i, 0]), false)
  plan.gates = runs.map(run => {
    return { run, mark: 0, width: 1000 + 10 * run, hinge: "first_post", swing: "right" }
  })

  const whole = {
    gates: 99,
    posts: [...runs.flatMap(run => [name(run), `${name(run)}1`]), name(99)],
    panels: runs.map(run => `${name(run)}1–${name(run + 1)}`),
    runs: runs.map(run => `${name(run)}–${name(run + 1)}`),
  }

  return { plan, whole }
}

function choose(tab, label) {
  const tabs = "[...document.querySelectorAll('[role=tab]')]"
  return tab.act(`${tabs}.find(it => it.textContent === "${label}").click()`)
}

async function scrollThrough(tab) {
  for (const part of [0.25, 0.5, 0.75]) await tab.act(`scrollTo(0, ${part} * document.body.scrollHeight)`)
}

await withTab(process.env.SITE, async tab => {
  for (const [plan, bays, count] of [
    [rectangle(50, 40), [26, 21, 26, 21], 94],
    [rectangle(250, 240), [130, 125, 130, 125], 510],
  ]) {
    const whole = rowsOf(bays)
    assert.equal(whole.posts.length, count)
    await tab.open(plan)
    assert.deepEqual(await printedRows(tab), whole, `${count} posts, straight after loading`)
    await choose(tab, "Posts")
    await scrollThrough(tab)
    await choose(tab, "Panels")
    assert.deepEqual(await printedRows(tab), whole, `${count} posts, after a change of tabs`)
  }

  // Every table is whole, whichever tab is open, wherever the page is scrolled to, and on a phone.
  const { plan, whole } = gatedFence()
  const wrong = []
  await tab.open(plan)
  for (const width of [1400, 390]) {
    await tab.resize(width, 900)
    for (const label of ["Shopping list", "Posts", "Panels", "Runs"]) {
      await choose(tab, label)
      await scrollThrough(tab)
      const rows = await printedRows(tab)
      const short = Object.keys(whole).filter(table => !isDeepStrictEqual(rows[table], whole[table]))
      if (short.length > 0) wrong.push(`${label} open at ${width} pixels: ${short.join(", ")}`)
    }
  }

  assert.deepEqual(wrong, [])
})
