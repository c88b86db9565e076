// Reads the text of a PDF that Chromium has printed. It knows only the forms that Chromium writes.
import { inflateSync } from "node:zlib"

// Returns each piece of text, such as a table's cell, in the order that they're painted.
export function textsOf(pdf) {
  const found = pdf.toString("latin1").matchAll(/^(\d+) 0 obj\n(.*?)\nendobj$/gms)
  const objects = new Map([...found].map(([, id, body]) => [id, body]))
  const stream = id => {
    const bytes = Buffer.from(objects.get(id).match(/ stream\n(.*)\nendstream/s)[1], "latin1")
    return inflateSync(bytes).toString("latin1")
  }

  const fonts = new Map(), texts = []
  for (const [id, body] of objects) {
    const table = body.match(/\/ToUnicode (\d+)/)
    if (table) fonts.set(id, lettersOf(stream(table[1])))
  }

  for (const page of [...objects.values()].filter(body => body.startsWith("<</Type /Page\n"))) {
    for (const [block] of stream(page.match(/\/Contents (\d+)/)[1]).matchAll(/^BT$.*?^ET$/gms)) {
      let font, text = ""

      // A font is named after its object.
      for (const [, id, codes] of block.matchAll(/\/F(\d+) \S+ Tf|<(\w+)> Tj/g)) {
        if (id) font = fonts.get(id)
        else text += codes.match(font.code).map(code => font.letters.get(hex(code))).join("")
      }

      texts.push(text)
    }
  }

  return texts
}

function hex(digits) { return parseInt(digits, 16) }

function lettersOf(table) {
  const [head, body] = table.split("endcodespacerange")
  const letters = new Map()
  for (const [, first, last, letter] of body.matchAll(/^<(\w+)> (?:<(\w+)> )?<(\w+)>$/gm)) {
    for (let code = hex(first); code <= hex(last ?? first); code++) {
      const units = letter.match(/..../g).map(unit => hex(unit) + code - hex(first))
      letters.set(code, String.fromCharCode(...units))
    }
  }

  return { letters, code: head.includes("<FFFF>") ? /..../g : /../g }
}
