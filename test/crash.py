#!/usr/bin/env python3
"""Sends a batch, kills Chromium 5 seconds later, and expects to find the batch sent.

Only a real browser shows what a crash takes. This drives one through its debugging pipe, once
with the sample and once with 2,000 more products.
"""
import http.server, json, os, shutil, signal, subprocess, sys, tempfile, threading, time
from concurrent.futures import ThreadPoolExecutor

SITE = os.environ["SITE"]
CHROMIUM = (
    os.environ.get("CHROME_PATH")
    or os.environ.get("CHROME")
    or next(filter(None, map(shutil.which, ["chromium", "chromium-browser", "google-chrome"])), None)
)
ORDERS = "Order,Brand,Name,Size,Packs\nA,Casa Lina,Extra virgin olive oil,750 ml,2\n"
SMALL_OIL = "Atlas Extra virgin olive oil, 250 ml at Ixelles"


class Site(http.server.SimpleHTTPRequestHandler):
    def translate_path(self, path):
        file = SITE + path
        return file if os.path.isfile(file) else f"{SITE}/index.html"

    def log_message(self, *_):
        pass


class Browser:
    """A Chromium with one tab, which is killed at the end of its `with` block."""

    def __init__(self, profile):
        (its_input, commands), (self.replies, its_output) = os.pipe(), os.pipe()
        self.process = subprocess.Popen(
            ["bash", "-c", f'exec "$0" "$@" 3<&{its_input} 4>&{its_output}', CHROMIUM, "--headless",
             "--no-sandbox", "--remote-debugging-pipe", f"--user-data-dir={profile}"],
            pass_fds=(its_input, its_output), start_new_session=True, stderr=subprocess.DEVNULL,
        )
        os.close(its_input)
        os.close(its_output)
        self.commands, self.unread, self.count, self.session = open(commands, "wb"), b"", 0, {}

    def __enter__(self):
        tab = self.call("Target.createTarget", url="about:blank")
        self.session = self.call("Target.attachToTarget", flatten=True, **tab)
        return self

    def __exit__(self, *_):
        os.killpg(self.process.pid, signal.SIGKILL)
        self.process.wait()

    def call(self, method, **params):
        self.count += 1
        command = {"id": self.count, "method": method, "params": params, **self.session}
        self.commands.write(json.dumps(command).encode() + b"\0")
        self.commands.flush()
        while True:
            while b"\0" not in self.unread:
                self.unread += os.read(self.replies, 1 << 20) or sys.exit("Chromium has gone.")
            message, self.unread = self.unread.split(b"\0", 1)
            reply = json.loads(message)
            if reply.get("id") == self.count:
                return reply.get("result", {})

    def wait_for(self, script):
        """Runs the script until it gives something, and returns that."""
        for _ in range(1200):
            answer = self.call("Runtime.evaluate", expression=script, returnByValue=True)
            if value := answer.get("result", {}).get("value"):
                return value
            time.sleep(0.1)
        sys.exit(f"The page never got to: {script[:200]}")

    def click(self, label):
        buttons = "[...document.querySelectorAll('a, button')]"
        self.wait_for(f"{buttons}.find(it => it.innerText.trim() == {label!r}).click(), true")

    def choose_file(self, text):
        self.wait_for(f"""{{
            const field = document.querySelector('input[accept*=csv]'), chosen = new DataTransfer()
            chosen.items.add(new File([{json.dumps(text)}], 'file.csv'))
            field.files = chosen.files
            field.dispatchEvent(new Event('change', {{ bubbles: true }}))
        }}""")

    def see(self, text):
        self.wait_for(f"document.body.innerText.includes({text!r})")


def spreadsheet(count):
    headings = "Name,Brand,Kind,Size,Price,Vegan,Nut-free,French name,Dutch name,Stock at Ixelles"
    rows = (
        f"Item {n},Brand {n % 50},Kind {n // 10},500 g,2,yes,optional,Article {n},Artikel {n},5"
        for n in range(count)
    )
    return "\n".join([headings, *rows])


def after_a_crash(url, more_products):
    with tempfile.TemporaryDirectory(ignore_cleanup_errors=True) as profile:
        with Browser(profile) as browser:
            browser.call("Page.navigate", url=f"{url}/settings")
            if more_products:
                browser.choose_file(spreadsheet(more_products))
                browser.see(f"Added {more_products:,} products")
            browser.click("Orders")
            browser.see("There's no batch here yet")
            browser.choose_file(ORDERS)
            browser.see("Not sent yet")

            # The browser writes the import to disk meanwhile, and then puts off its next write.
            time.sleep(20)
            browser.click("Mark as sent")
            browser.click("Send batch")
            browser.see("Sent, and taken off the stock")
            time.sleep(5)

        with Browser(profile) as browser:
            browser.call("Page.navigate", url=f"{url}/orders")
            state = browser.wait_for("document.querySelector('.state').innerText")
            browser.call("Page.navigate", url=f"{url}/products/39")
            packs = browser.wait_for(f"document.querySelector('[aria-label=\"{SMALL_OIL}\"]').value")
            return state.split(".")[0], packs


if not CHROMIUM:
    sys.exit("This needs Chromium, as the page's other tests do.")

server = http.server.ThreadingHTTPServer(("127.0.0.1", 0), Site)
threading.Thread(target=server.serve_forever, daemon=True).start()
url = f"http://127.0.0.1:{server.server_port}"
found = list(ThreadPoolExecutor().map(lambda count: after_a_crash(url, count), [0, 2000]))
if found != [("Sent, and taken off the stock", "6")] * 2:
    sys.exit(f"After the crash, the batch and the small oil were {found}.")
