// Keeps the board current. It loads the page again at each event from the server, and also twice a
// minute, which shows up a connection that has died without a word.
const lost = document.getElementById("lost");
let isLoading = false;
let isWanted = false;

async function load() {
  const reply = await fetch("/board", { cache: "no-store", signal: AbortSignal.timeout(15_000) });
  if (!reply.ok) throw new Error(`status ${reply.status}`);
  const page = new DOMParser().parseFromString(await reply.text(), "text/html");
  const pens = page.getElementById("pens");
  if (!pens) return location.reload(); // The session has ended, so this is the login form.
  document.getElementById("pens").replaceWith(pens);
}

// One load runs at a time, so that a slow old page can't replace a newer one.
async function refresh() {
  isWanted = true;
  if (isLoading) return;
  isLoading = true;
  while (isWanted) {
    isWanted = false;
    lost.hidden = await load().then(() => true, () => false);
    await new Promise(resolve => setTimeout(resolve, 1000));
  }
  isLoading = false;
}

// A browser reconnects by itself after a break, but not after an error status.
function listen() {
  const events = new EventSource("/board/events");
  events.addEventListener("changed", refresh);
  events.onerror = () => {
    refresh();
    if (events.readyState === EventSource.CLOSED) setTimeout(listen, 5000);
  };
}

listen();
setInterval(refresh, 30_000);
