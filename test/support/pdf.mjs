// Reads the tables in a PDF that Chromium has printed. It knows only the forms that Chromium writes.
import { inflateSync } from "node:zlib"

// Returns each table as its rows of cells, headings first. A cell has only the text that's painted.
export function tablesOf(pdf) {
  const found = pdf.toString("latin1").matchAll(/^(\d+) 0 obj\n(.*?)\nendobj$/gms)
  const objects = new Map([...found].map(([, id, body]) => [id, body]))
  const painted = paintedTexts(objects)
  const kids = id => objects.get(id).match(/\/K (\[.*?\]|<<.*?>>|\d+(?: 0 R)?)/s)?.[1] ?? ""
  const parts = id => [...kids(id).matchAll(/(?<!\/Pg )\b(\d+) 0 R/g)].map(([, part]) => part)

  // Something that's on several pages, as a heading is, is read from the first.
  const text = id => {
    const page = objects.get(id).match(/\/Pg (\d+)/)?.[1]
    const marks = kids(id).replace(/<<.*?>>|\d+ 0 R/gs, "").match(/\d+/g) ?? []
    return [...marks.map(mark => painted.get(`${page} ${mark}`)), ...parts(id).map(text)].join("")
  }

  const tables = [...objects.keys()].filter(id => objects.get(id).includes("\n/S /Table\n"))
  return tables.map(table => parts(table).map(row => parts(row).map(text)))
}

// Returns the text under each page's id and the number that it's marked with there.
function paintedTexts(objects) {
  const stream = id => {
    const bytes = Buffer.from(objects.get(id).match(/ stream\n(.*)\nendstream/s)[1], "latin1")
    return inflateSync(bytes).toString("latin1")
  }

  const fonts = new Map(), texts = new Map()
  for (const [id, body] of objects) {
    const table = body.match(/\/ToUnicode (\d+)/)
    if (table) fonts.set(id, lettersOf(stream(table[1])))
  }

  for (const [page, body] of objects) {
    if (!body.startsWith("<</Type /Page\n")) continue
    const contents = stream(body.match(/\/Contents (\d+)/)[1])
    let key, font

    // A font is named after its object.
    for (const [, mark, id, codes] of contents.matchAll(/MCID (\d+)|\/F(\d+) \S+ Tf|<(\w+)> Tj/g)) {
      if (mark) key = `${page} ${mark}`
      if (id) font = fonts.get(id)
      for (const code of codes?.match(font.code) ?? []) {
        texts.set(key, (texts.get(key) ?? "") + font.letters.get(hex(code)))
      }
    }
  }

  return texts
}

function hex(digits) { return parseInt(digits, 16) }

function lettersOf(table) {
  const [head, body] = table.split("endcodespacerange")
  const letters = new Map()
  for (const [, first, last, letter] of body.matchAll(/^<(\w+)> (?:<(\w+)> )?<(\w+)>$/gm)) {
    for (let code = hex(first); code <= hex(last ?? first); code++) {
      const units = letter.match(/..../g).map(unit => hex(unit) + code - hex(first))
      letters.set(code, String.fromCharCode(...units))
    }
  }

  return { letters, code: head.includes("<FFFF>") ? /..../g : /../g }
}
