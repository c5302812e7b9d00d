// Reads the text of a PDF as Chromium writes it, with no spaces.
import { inflateSync } from "node:zlib";

export function textOf(pdf) {
  const objects = new Map();
  for (const [, number, body] of pdf.toString("latin1").matchAll(/^(\d+) 0 obj\n(.*?)\nendobj$/gms)) {
    objects.set(number, body);
  }

  // The stream that an object refers to under this key.
  function stream(object, key) {
    const body = objects.get(object.match(new RegExp(`/${key} (\\d+) 0 R`))[1]);
    const bytes = body.slice(body.indexOf("stream\n") + "stream\n".length);
    return inflateSync(Buffer.from(bytes, "latin1")).toString("latin1");
  }

  // A font's glyphs have numbers of their own, and a table that gives the letters for each.
  function letters(font) {
    const table = stream(font, "ToUnicode").split("endcodespacerange")[1];
    const found = new Map();
    for (const [, first, last = first, text] of table.matchAll(/^<(\w+)> (?:<(\w+)> )?<(\w+)>$/gm)) {
      const codes = text.match(/..../g).map(hex);
      for (let offset = 0; offset <= hex(last) - hex(first); offset++) {
        found.set(hex(first) + offset, String.fromCharCode(...codes.map(code => code + offset)));
      }
    }

    return { found, glyph: font.includes("/Type0") ? /..../g : /../g };
  }

  let text = "";
  for (const page of objects.values()) {
    if (!/\/Type \/Page\b/.test(page)) continue;
    let font;
    for (const [, name, glyphs] of stream(page, "Contents").matchAll(/\/F(\d+) \S+ Tf|<(\w+)> Tj/g)) {
      if (name) font = letters(objects.get(name));
      else text += glyphs.match(font.glyph).map(it => font.found.get(hex(it))).join("");
    }
  }

  return text.normalize("NFKC").replace(/\s/g, "");
}

function hex(digits) {
  return parseInt(digits, 16);
}
