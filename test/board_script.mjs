// Tests the board's script in a stand-in for a browser, whose clock and network the tests control.
// The script, the pages and the event's name come from the built server, so a change to an id or a
// path on either side fails here.
import assert from "node:assert/strict";
import { spawn } from "node:child_process";
import { once } from "node:events";
import test from "node:test";
import vm from "node:vm";

async function recordServer() {
  const password = "a long password";
  const env = {
    ...process.env,
    LATITUDE: "0",
    LONGITUDE: "0",
    SMTP: "log",
    MAIL_FROM: "oxygen@farm.example",
    NIGHT_CREW: "ann@farm.example",
    MANAGER_NAME: "mara",
    MANAGER_PASSWORD: password,
  };
  const server = spawn(process.env.PROGRAM, { env, timeout: 60_000 });
  try {
    await once(server.stdout, "data");
    const headers = { "content-type": "application/json" };
    const send = async (path, method, body) => {
      const options = { method, headers, body: JSON.stringify(body) };
      const reply = await fetch(process.env.URL + path, options);
      assert.ok(reply.ok, `${path} got ${reply.status}`);
      return reply;
    };
    const read = async path => (await send(path)).text();

    const loginForm = await read("/board");
    const login = await send("/login", "POST", { name: "mara", password });
    headers.cookie = login.headers.get("set-cookie").split(";")[0];
    const boards = [await read("/board")];
    for (const id of ["north", "south"]) {
      await send(`/pens/${id}`, "PUT", { volume_m3: 1000, stress_line_mg_l: 5 });
      boards.push(await read("/board"));
    }

    let events = "";
    for await (const text of (await send("/board/events")).body.pipeThrough(new TextDecoderStream())) {
      events += text;
      if (/^event: .+\n/m.test(events)) break;
    }

    const script = await read(boards[0].match(/<script type="module" src="(.+?)"/)[1]);
    return { loginForm, boards, script, eventName: events.match(/^event: (.+)/m)[1] };
  } finally {
    server.kill("SIGKILL");
  }
}

const { loginForm, boards, script, eventName } = await recordServer();
const [noPens, onePen, twoPens] = boards;

// Only what the script uses. It doesn't handle an element that's nested in another of its kind.
class Document {
  #elements = new Map();

  constructor(html) {
    for (const [start, tag, id] of html.matchAll(/<(\w+) id="(\w+)"[^>]*>/g)) {
      const from = html.indexOf(start);
      this.#adopt({
        id,
        html: html.slice(from, html.indexOf(`</${tag}>`, from)),
        hidden: / hidden[ >]/.test(start),
      });
    }
  }

  #adopt(element) {
    this.#elements.set(element.id, element);
    element.replaceWith = other => {
      if (this.#elements.get(element.id) === element) this.#adopt(other);
    };
  }

  getElementById(id) {
    return this.#elements.get(id) ?? null;
  }
}

// A tab that has just loaded the board with no pens. Each of its fetches waits for `answer`.
class Tab {
  document = new Document(noPens);
  fetches = [];
  streams = [];
  reloads = 0;
  #now = 0;
  #timers = [];

  constructor() {
    const tab = this;
    const setTimeout = (run, ms) => this.#timers.push({ run, at: this.#now + ms });
    const setInterval = (run, ms) => setTimeout(() => (setInterval(run, ms), run()), ms);
    vm.runInNewContext(`"use strict";${script}`, {
      document: this.document,
      location: { reload: () => void this.reloads++ },
      setTimeout,
      setInterval,
      DOMParser: class {
        parseFromString = html => new Document(html);
      },
      AbortSignal: {
        timeout(ms) {
          const controller = new AbortController();
          setTimeout(() => controller.abort(), ms);
          return controller.signal;
        },
      },
      EventSource: class extends EventTarget {
        static CONNECTING = 0;
        static CLOSED = 2;
        constructor(path) {
          super();
          tab.streams.push(Object.assign(this, { path, readyState: 1 }));
        }
      },
      fetch: (path, options) =>
        new Promise((resolve, reject) => {
          this.fetches.push({ path, options, resolve, reject });
          options.signal?.addEventListener("abort", () => reject(new Error("timed out")));
        }),
    });
  }

  get pens() {
    const { html } = this.document.getElementById("pens");
    return [...html.matchAll(/<h2>(.+?)<\/h2>/g)].map(found => found[1]);
  }

  get saysOutOfDate() {
    const notice = this.document.getElementById("lost");
    return !notice.hidden && notice.html.includes("out of date");
  }

  async wait(ms) {
    const until = this.#now + ms;
    for (;;) {
      await new Promise(resolve => setImmediate(resolve));
      this.#timers.sort((a, b) => a.at - b.at);
      if (!(this.#timers[0]?.at <= until)) break;
      const timer = this.#timers.shift();
      this.#now = timer.at;
      timer.run();
    }
    this.#now = until;
  }

  async sendEvent() {
    this.streams.at(-1).dispatchEvent(new Event(eventName));
    await this.wait(0);
  }

  async breakStream(readyState) {
    Object.assign(this.streams.at(-1), { readyState }).onerror();
    await this.wait(0);
  }

  async answer(html, status = 200) {
    this.fetches.at(-1).resolve({ ok: status === 200, status, text: async () => html });
    await this.wait(0);
  }
}

test("each event loads the board again, past any cache", async () => {
  const tab = new Tab();
  assert.deepEqual(tab.streams.map(stream => stream.path), ["/board/events"]);
  assert.ok(!tab.saysOutOfDate);
  for (const [board, pens] of [[onePen, ["north"]], [twoPens, ["north", "south"]]]) {
    await tab.sendEvent();
    await tab.answer(board);
    assert.deepEqual(tab.pens, pens);
    assert.ok(!tab.saysOutOfDate);
    await tab.wait(1000);
  }
  const asked = tab.fetches.map(each => `${each.path} ${each.options.cache}`);
  assert.deepEqual(asked, ["/board no-store", "/board no-store"]);
});

test("events that come during a load cause one more, once that has ended", async () => {
  const tab = new Tab();
  for (let i = 0; i < 5; i++) await tab.sendEvent();
  await tab.wait(5000);
  assert.equal(tab.fetches.length, 1);

  await tab.answer(onePen);
  await tab.wait(1000);
  await tab.answer(twoPens);
  await tab.wait(10_000);
  assert.deepEqual(tab.pens, ["north", "south"]);
  assert.equal(tab.fetches.length, 2);
});

test("an event that comes just after a load isn't lost", async () => {
  const tab = new Tab();
  await tab.sendEvent();
  await tab.answer(onePen);
  await tab.sendEvent();
  await tab.wait(1000);
  await tab.answer(twoPens);
  assert.deepEqual(tab.pens, ["north", "south"]);
});

test("with no events, the board is loaded twice a minute", async () => {
  const tab = new Tab();
  for (let loads = 1; loads <= 4; loads++) {
    await tab.wait(30_000);
    assert.equal(tab.fetches.length, loads);
    await tab.answer(onePen);
  }
  assert.deepEqual(tab.pens, ["north"]);
});

const failures = {
  "can't be reached": tab => tab.fetches.at(-1).reject(new Error("refused")),
  "answers with an error": tab => tab.answer("Bad gateway", 502),
  "doesn't answer": tab => tab.wait(15_000),
};

for (const [what, fail] of Object.entries(failures)) {
  test(`while the server ${what}, the board keeps its pens and says they're out of date`, async () => {
    const tab = new Tab();
    await tab.sendEvent();
    await tab.answer(onePen);
    await tab.wait(30_000);
    await fail(tab);
    await tab.wait(0);
    assert.ok(tab.saysOutOfDate);
    assert.deepEqual(tab.pens, ["north"]);
    assert.equal(tab.reloads, 0);

    await tab.wait(1000);
    await tab.sendEvent();
    assert.ok(tab.saysOutOfDate);
    await tab.answer(twoPens);
    assert.ok(!tab.saysOutOfDate);
    assert.deepEqual(tab.pens, ["north", "south"]);
  });
}

test("a stream is opened again only if the browser has given it up", async () => {
  const tab = new Tab();
  await tab.breakStream(0);
  assert.equal(tab.fetches.length, 1);
  await tab.answer(noPens);
  await tab.wait(6000);
  assert.equal(tab.streams.length, 1);

  await tab.breakStream(2);
  await tab.answer(noPens);
  await tab.wait(5000);
  assert.equal(tab.streams.length, 2);
  await tab.sendEvent();
  await tab.answer(onePen);
  assert.deepEqual(tab.pens, ["north"]);
});

test("when the session has ended, the page reloads to show the login form", async () => {
  const tab = new Tab();
  await tab.sendEvent();
  await tab.answer(loginForm);
  assert.equal(tab.reloads, 1);
});
