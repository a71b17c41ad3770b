// Runs inside the built page, for ../speaker.py. It watches the page's Web Audio calls, and passes
// each one on to the browser.
const connected = new Set();
const running = new Set();
let download;

function watch(owner, name, notice) {
  const real = owner[name];
  owner[name] = function (...args) {
    const result = real.apply(this, args);
    notice(this, ...args);
    return result;
  };
}

watch(AudioNode.prototype, "connect", (node, to) => {
  if (to === node.context.destination) connected.add(node);
});
watch(AudioBufferSourceNode.prototype, "start", (source, when, offset) => {
  running.add(Object.assign(source, { offset, startedAt: source.context.currentTime }));
});
watch(AudioScheduledSourceNode.prototype, "stop", (source) => running.delete(source));
watch(URL, "createObjectURL", (_, blob) => (download = blob));

const voices = () => [...running].filter((source) => connected.has(source));
const samplesOf = (source) => source.buffer.getChannelData(0);

// Takes a step that should start a loop, and returns that loop, which has to be all that's playing.
async function loopAfter(name, step) {
  const before = voices();
  await step();
  await until(() => voices().some((it) => !before.includes(it)), `${name} starts a sound`);
  const [loop, ...others] = voices();
  expect(others.length === 0, `${name} leaves just one voice`);
  expect(loop.loop, `the sound loops after ${name}`);
  await until(() => loop.context.state === "running", `the speaker is awake after ${name}`);
  return loop;
}

async function isSameAsWav(loop) {
  download = undefined;
  await click("Save as WAV");
  await until(() => download, "a WAV file is saved");
  const bytes = new Uint8Array(await download.arrayBuffer());
  const saved = bytes.subarray(44, 44 + new DataView(bytes.buffer).getUint32(40, true));
  const played = samplesOf(loop);
  return saved.length === played.length && played.every((it, at) => saved[at] === 128 + 128 * it);
}

// Doubles the first tune while its third bar plays, and undoes that while its seventh does.
async function checkChangeOfLength() {
  const rollerBar = () => Math.ceil(control("Roller position").ariaValueText.split(" ")[1] / 96);
  await chooseUpTo(4);
  const short = await loopAfter("moving to bar 3", () => slide("Roller position", 2 * 96));
  const long = await loopAfter("Duplicate", () => click("Duplicate"));
  const reached = (short.offset + long.startedAt - short.startedAt) % short.buffer.duration;
  expect(Math.abs(long.offset - reached) < 0.25, "the music carries on from the same beat");
  expect(samplesOf(long).length === 794_482, "the loop has all 8 bars");

  const bars = new Set();
  await until(() => bars.add(rollerBar()).has(5), "the roller goes on to bar 5");
  expect([...bars].join() === "3,4,5", `the roller passes bars 3, 4 and 5, and not ${[...bars]}`);

  await loopAfter("moving to bar 7", () => slide("Roller position", 6 * 96));
  const undone = await loopAfter("Undo", () => click("Undo"));
  expect(undone.offset === 0 && rollerBar() === 1, "the music and the roller go on from the top");
}

// The window is narrow enough that four bars scroll, and short enough that the grid is below it.
async function checkFollowing() {
  const box = (selector) => document.querySelector(selector).getBoundingClientRect();
  const isInView = () => box(".names").right <= box(".playhead").right && box(".playhead").left <= box("#scroller").right;
  const scrolled = () => document.querySelector("#scroller").scrollLeft;
  await loopAfter("moving to bar 4", () => slide("Roller position", 3 * 96));
  await until(() => scrolled() > 0 && isInView(), "the grid follows the playhead to bar 4");
  await until(() => scrolled() === 0 && isInView(), "the grid follows the playhead round to bar 1");
  expect(window.scrollY === 0, "the page isn't scrolled");
}

async function check() {
  const first = await loopAfter("playing", () => click("Steamroll it"));
  expect(await isSameAsWav(first), "the speaker has the WAV file's samples");

  await checkFollowing();
  await checkChangeOfLength();

  const faster = await loopAfter("a new tempo", () => slide("Tempo", 160));
  expect(faster.buffer.duration === 6, "16 beats take 6 seconds at 160 a minute");
  expect(await isSameAsWav(faster), "the speaker has the WAV file's samples after a change");

  const moved = await loopAfter("moving the roller", () => slide("Roller position", 192));
  expect(Math.abs(moved.offset - (6 * 192.5) / 384) < 1e-9, "the sound goes on from the roller");

  const band = await loopAfter("switching the mix", () => click("Hear the whole band"));
  expect(new Set(samplesOf(band)).size > 3, "the whole band has more than three levels");

  await click("Stop");
  await until(() => voices().length === 0, "Stop leaves silence");

  // A browser may suspend the sound by itself, and the next press has to wake it.
  await band.context.suspend();
  await loopAfter("playing again", () => click("Steamroll it"));
  await click("Stop");
  await until(() => voices().length === 0, "Stop leaves silence again");

  control("Melody notes").dispatchEvent(new KeyboardEvent("keydown", { key: "Enter", bubbles: true }));
  await until(() => voices().length === 1, "a new note is sounded");
  const [note] = voices();
  expect(!note.loop && samplesOf(note).every((it) => it !== 0), "a new note sounds, just once");
}
