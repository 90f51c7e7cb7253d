// Finds the text that can be read on each sheet of a PDF. It knows only what Chromium writes.
import { inflateSync } from "node:zlib";

// Each sheet's letters in the order that they're drawn, with no spaces. A letter that's cut off,
// painted over or printed on another is left out.
export function readableSheets(pdf) {
  const objects = objectsOf(pdf);
  const linked = (object, key) => objects.get(object.head.match(`/${key} \\[?(\\d+) 0 R`)[1]);
  const fontOf = font => ({
    letters: lettersOf(linked(font, "ToUnicode").stream()),
    widths: widthsOf(linked(font, "DescendantFonts").head),
  });

  return [...objects.values()].filter(object => /\/Type \/Page\b/.test(object.head)).map(page => {
    const fonts = new Map([...page.head.matchAll(/\/(F\d+) \d+ 0 R/g)].map(([, name]) => [name, fontOf(linked(page, name))]));
    const opacityOf = name => Number(linked(page, name).head.match(/\/ca ([\d.]+)/)?.[1] ?? 1);
    const { glyphs, fills } = draw(linked(page, "Contents").stream(), fonts, opacityOf);
    const shown = glyphs.filter(glyph => glyph.points.every(point => {
      return isWithin(glyph.clips, point) && !fills.slice(glyph.fillsBefore).some(fill => isWithin(fill, point));
    }));

    const isClear = glyph => !shown.some(other => other !== glyph && overlaps(glyph.box, other.box));
    return shown.filter(isClear).map(glyph => glyph.letter).join("").normalize("NFKC");
  });
}

function objectsOf(pdf) {
  const text = pdf.toString("latin1"), objects = new Map();
  const pattern = /(\d+) 0 obj\n(.*?)(\nendobj| stream\n)/gs;
  for (let found; (found = pattern.exec(text));) {
    const [, number, head, end] = found, start = pattern.lastIndex;
    if (end === " stream\n") pattern.lastIndex += Number(head.match(/\/Length (\d+)/)[1]);
    const bytes = pdf.subarray(start, pattern.lastIndex);
    objects.set(number, { head, stream: () => (head.includes("/FlateDecode") ? inflateSync(bytes) : bytes).toString("latin1") });
  }

  return objects;
}

const hex = text => parseInt(text, 16);

function lettersOf(table) {
  const letters = new Map();
  const rows = table.split("endcodespacerange")[1].matchAll(/^<(\w+)>(?: <(\w+)>)? <(\w+)>$/gm);
  for (const [, first, last = first, codes] of rows) {
    for (let glyph = hex(first); glyph <= hex(last); glyph++) {
      letters.set(glyph, String.fromCharCode(...codes.match(/..../g).map(code => hex(code) + glyph - hex(first))));
    }
  }

  return letters;
}

// In thousandths of the font's size. They're listed as "first [each …]" or "first last width".
function widthsOf(font) {
  const widths = new Map([["usual", Number(font.match(/\/DW ([\d.]+)/)[1])]]);
  const list = font.match(/\/W \[(.*)\]/)?.[1] ?? "";
  for (const [, first, each, last, width] of list.matchAll(/(\d+) (?:\[(.*?)\]|(\d+) ([\d.]+))/g)) {
    const run = each?.split(" ") ?? Array(last - first + 1).fill(width);
    run.forEach((size, index) => widths.set(Number(first) + index, Number(size)));
  }

  return widths;
}

const place = ([a, b, c, d, e, f], x, y) => [a * x + c * y + e, b * x + d * y + f];
const compose = (outer, [a, b, c, d, e, f]) => {
  const linear = [...outer.slice(0, 4), 0, 0];
  return [...place(linear, a, b), ...place(linear, c, d), ...place(outer, e, f)];
};

// Follows a sheet's drawing commands. A fill is its own outline and the clips that it's drawn in.
function draw(commands, fonts, opacityOf) {
  const glyphs = [], fills = [], saved = [];
  let state = { matrix: [1, 0, 0, 1, 0, 0], clips: [], opacity: 1 };
  let values = [], path = [], line, pen, font, size;
  for (const [word] of commands.matchAll(/<<.*?>>|<\w+>|[^\s<]+/g)) {
    if (!/^[A-Za-z]/.test(word)) {
      values.push(word);
      continue;
    }

    const numbers = values.map(Number), name = values[0]?.slice(1);
    const at = (x, y) => place(state.matrix, x, y);
    switch (word) {
      case "q": saved.push(state); break;
      case "Q": state = saved.pop(); break;
      case "cm": state = { ...state, matrix: compose(state.matrix, numbers) }; break;
      case "gs": state = { ...state, opacity: opacityOf(name) }; break;
      case "m": path.push([at(...numbers)]); break;
      case "l": case "c": case "v": case "y": path.at(-1).push(at(...numbers.slice(-2))); break;
      case "re": {
        const [x, y, width, height] = numbers;
        path.push([at(x, y), at(x + width, y), at(x + width, y + height), at(x, y + height)]);
        break;
      }
      case "W": case "W*": state = { ...state, clips: [...state.clips, { path, isEvenOdd: word === "W*" }] }; break;
      case "f": case "f*": case "B": case "B*":
        if (state.opacity > 0.5) fills.push([{ path, isEvenOdd: word.endsWith("*") }, ...state.clips]);
        path = [];
        break;
      case "n": case "S": path = []; break;
      case "Tf": [font, size] = [fonts.get(name), numbers[1]]; break;
      case "Tm": [line, pen] = [numbers, 0]; break;
      case "Td": [line, pen] = [compose(line, [1, 0, 0, 1, ...numbers]), 0]; break;
      case "Tj":
        for (const code of name.match(/\w{4}/g).map(hex)) {
          const width = size * (font.widths.get(code) ?? font.widths.get("usual")) / 1000;
          const letter = font.letters.get(code);

          // The corners of the letter's middle, since its ink doesn't reach its neighbors.
          const points = [[0.2, 0.05], [0.8, 0.05], [0.2, 0.65], [0.8, 0.65]]
            .map(([across, up]) => at(...place(line, pen + across * width, up * size)));
          if (letter.trim()) glyphs.push({ letter, points, box: boxOf(points), clips: state.clips, fillsBefore: fills.length });
          pen += width;
        }
    }

    values = [];
  }

  return { glyphs, fills };
}

function boxOf(points) {
  const xs = points.map(([x]) => x), ys = points.map(([, y]) => y);
  return { left: Math.min(...xs), right: Math.max(...xs), low: Math.min(...ys), high: Math.max(...ys) };
}

const overlaps = (a, b) => a.low < b.high && b.low < a.high && a.left < b.right && b.left < a.right;

function isWithin(outlines, [x, y]) {
  return outlines.every(({ path, isEvenOdd }) => {
    let turns = 0;
    for (const corners of path) {
      let from = corners.at(-1);
      for (const to of corners) {
        const crosses = (from[1] <= y) !== (to[1] <= y);
        if (crosses && x < from[0] + (y - from[1]) * (to[0] - from[0]) / (to[1] - from[1])) turns += Math.sign(to[1] - from[1]);
        from = to;
      }
    }

    return isEvenOdd ? turns % 2 !== 0 : turns !== 0;
  });
}
