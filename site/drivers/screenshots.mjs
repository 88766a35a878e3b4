#!/usr/bin/env node
// Provides the port Screenshots in site/src/colors.tests, since a test can't read a file itself.
// Each call comes as a line of JSON, and so does its answer (stet doc TESTS.process).
import { readFileSync } from "node:fs";
import { createInterface } from "node:readline";
import { inflateSync } from "node:zlib";

// What each of PNG's five filters expects a byte to be, from its neighbors.
const predictors = [
  () => 0,
  (left) => left,
  (_, above) => above,
  (left, above) => (left + above) >> 1,
  (left, above, corner) => {
    const miss = (byte) => Math.abs(left + above - corner - byte);
    return [left, above, corner].reduce((best, byte) => (miss(byte) < miss(best) ? byte : best));
  },
];

// Reads the kinds of PNG that Chromium writes, which are 8-bit RGB and RGBA with no interlacing.
function decode(png) {
  const [width, height] = [png.readUInt32BE(16), png.readUInt32BE(20)];
  const channels = { 2: 3, 6: 4 }[png[25]];
  if (png[24] !== 8 || !channels || png[28] !== 0) throw new Error("that's another kind of PNG");

  const packed = [];
  for (let at = 8; at < png.length; at += png.readUInt32BE(at) + 12) {
    if (png.toString("latin1", at + 4, at + 8) !== "IDAT") continue;
    packed.push(png.subarray(at + 8, at + 8 + png.readUInt32BE(at)));
  }

  const bytes = inflateSync(Buffer.concat(packed));
  const stride = 1 + width * channels;
  const rows = [];
  for (let y = 0; y < height; y++) {
    const predict = predictors[bytes[y * stride]];
    const row = bytes.subarray(y * stride + 1, (y + 1) * stride);
    const above = rows.at(-1) ?? [];
    for (let i = 0; i < row.length; i++) {
      row[i] += predict(row[i - channels] ?? 0, above[i] ?? 0, above[i - channels] ?? 0);
    }
    rows.push(row);
  }

  return { width, height, channels, rows };
}

let picture;

const operations = {
  "Screenshots.open"(name) {
    picture = decode(readFileSync(`tmp/screenshots/${name}.png`));
    return [picture.width, picture.height];
  },
  "Screenshots.pixel"(x, y) {
    return [0, 1, 2].map((channel) => picture.rows[y].readUInt8(x * picture.channels + channel));
  },
};

for await (const line of createInterface({ input: process.stdin })) {
  const { op, args } = JSON.parse(line);
  try {
    console.log(JSON.stringify({ ok: op ? operations[op](...args) : null }));
  } catch (error) {
    console.log(JSON.stringify({ stop: error.message }));
  }
}
