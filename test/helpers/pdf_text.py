"""Reads the text of a PDF. It knows only as much of the format as Chromium writes."""
import re
import zlib

TOKEN = re.compile(rb"<<.*?>>|<[0-9A-F]*>|/[^\s/<\[]+|[-\d.]+|[A-Za-z*]+", re.S)


def sheets(pdf):
    """Each sheet's lines of text, from the top down."""
    objects = dict(re.findall(rb"(\d+) 0 obj\n(.*?)\nendobj\n", pdf, re.S))

    def linked(body, name):
        return objects[re.search(rb"/%s (\d+) 0 R" % name, body)[1]]

    def pages(node):
        kids = re.search(rb"/Kids \[(.*?)\]", node, re.S)
        if not kids:
            return [node]
        return [page for kid in re.findall(rb"(\d+) 0 R", kids[1]) for page in pages(objects[kid])]

    def read(page):
        fonts = {name: letters(stream(linked(objects[number], b"ToUnicode")))
                 for name, number in re.findall(rb"(/F\d+) (\d+) 0 R", page)}
        return lines(pieces(stream(linked(page, b"Contents")), fonts))

    return [read(page) for page in pages(linked(linked(pdf, b"Root"), b"Pages"))]


def stream(body):
    head, data = body.split(b"stream\n", 1)
    return zlib.decompressobj().decompress(data) if b"/FlateDecode" in head else data


def letters(table):
    """The text for each of a font's codes, which are in hexadecimal."""
    found = {}
    for line in table.split(b"endcodespacerange")[1].decode().splitlines():
        match re.findall(r"<(\w+)>", line):
            case [code, text]:
                found[code] = bytes.fromhex(text).decode("utf-16-be")
            case [low, high, first]:
                for step in range(int(high, 16) - int(low, 16) + 1):
                    found[f"{int(low, 16) + step:0{len(low)}X}"] = chr(int(first, 16) + step)
    return found


def pieces(content, fonts):
    """Each run of text, with its height on the sheet and its distance from the left."""
    frames, operands, runs = [(1, 1, 0, 0)], [], []
    for token in TOKEN.findall(content):
        if not token[:1].isalpha():
            operands.append(token)
            continue

        if token == b"q":
            frames.append(frames[-1])
        elif token == b"Q":
            frames.pop()
        elif token in (b"cm", b"Tm"):
            scale_x, scale_y, left, bottom = frames[-1]
            a, _, _, d, x, y = map(float, operands)
            frame = (a * scale_x, d * scale_y, left + x * scale_x, bottom + y * scale_y)
            if token == b"cm":
                frames[-1] = frame
            else:
                runs.append([frame[3], frame[2], ""])
        elif token == b"Tf":
            font = fonts[operands[0]]
        elif token in (b"Tj", b"TJ"):
            digits = "".join(it[1:-1].decode() for it in operands if it.startswith(b"<"))
            codes = re.findall("." * len(next(iter(font))), digits)
            runs[-1][2] += "".join(font.get(code, "?") for code in codes)
        operands = []
    return runs


def lines(runs):
    rows = []
    for height, left, text in sorted(runs, reverse=True):
        if not rows or rows[-1][0] - height > 4:
            rows.append((height, []))
        rows[-1][1].append((left, text))
    return [" ".join(" ".join(text for _, text in sorted(row)).split()) for _, row in rows]
