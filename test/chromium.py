#!/usr/bin/env python3
"""Drives the built site in Chromium, for what a test's tab can't do."""
import base64, contextlib, functools, http.server, itertools, json, os, shutil, subprocess, tempfile
import threading, time
from concurrent.futures import ThreadPoolExecutor

ANNS_MOVES, WINNING_MOVES = "12345678", "1326784dd5"


def address_of(link, separators=None):
    """Writes a challenge or a result by hand, from the form in README.md."""
    text = json.dumps(link, separators=separators)
    return "/?f=" + base64.urlsafe_b64encode(text.encode()).decode().rstrip("=")


class Tab:
    """Speaks the DevTools protocol, whose messages are JSON and end in a zero byte."""

    def __init__(self, browser, origin):
        self.browser, self.origin, self.session, self.last_id = browser, origin, {}, 0
        target = self.call("Target.createTarget", url="about:blank")
        self.session = self.call("Target.attachToTarget", **target, flatten=True)

    def call(self, method, **params):
        self.last_id += 1
        request = {"id": self.last_id, "method": method, "params": params, **self.session}
        self.browser.stdin.write(json.dumps(request).encode() + b"\0")
        self.browser.stdin.flush()
        while (reply := self.receive()).get("id") != self.last_id:
            pass
        return reply.get("result", {})

    def receive(self):
        message = bytearray()
        while (byte := self.browser.stdout.read(1)) != b"\0":
            assert byte, "Chromium has stopped"
            message += byte
        return json.loads(message)

    def evaluate(self, script):
        """This gives None while one page is giving way to another."""
        reply = self.call("Runtime.evaluate", expression=script, returnByValue=True)
        return reply.get("result", {}).get("value")

    def expect(self, script, wanted):
        deadline = time.monotonic() + 20
        while (found := self.evaluate(script)) != wanted:
            assert time.monotonic() < deadline, f"{script} is {found!r}, not {wanted!r}"
            time.sleep(0.05)

    def expect_heading(self, wanted):
        self.expect("document.querySelector('.hand h2').textContent", wanted)

    def visit(self, address):
        self.evaluate("window.is_earlier_page = true")
        self.call("Page.navigate", url=self.origin + address)
        self.expect("!window.is_earlier_page && !!document.querySelector('.hand')", True)

    def open_game(self):
        self.evaluate("sessionStorage.clear()")
        self.visit("/?game=3&rival=bernoulli")
        self.expect_heading("Roll 1 is a 5")

    def open_challenge(self):
        self.evaluate("sessionStorage.clear()")
        self.visit(address_of({"game": 3, "challenger": {"name": "Ann", "moves": ANNS_MOVES}}))

    def press(self, keys):
        for key in keys:
            for kind in ["keyDown", "keyUp"]:
                self.call("Input.dispatchKeyEvent", type=kind, key=key)

    def click(self, selector, across=0.5, count=1):
        """`across` is a share of the width, and a `count` of 2 is a double click's second half."""
        box = self.evaluate(f"document.querySelector('{selector}').getBoundingClientRect().toJSON()")
        at = {"x": box["x"] + across * box["width"], "y": box["y"] + box["height"] / 2}
        for kind in ["mousePressed", "mouseReleased"]:
            self.call("Input.dispatchMouseEvent", type=kind, **at, button="left", clickCount=count)


def across_board(sections):
    return (0.7 + sections) / 9.2


def section_button(number):
    return f".you .slot:nth-of-type({number})"


def a_double_click_that_slips_plays_one_roll(tab):
    tab.open_game()
    tab.click("#stage", across_board(0.99))
    tab.click("#stage", across_board(1.01), count=2)
    tab.expect_heading("Roll 2 is a 4")


def a_double_click_plays_one_roll_wherever_its_halves_land(tab):
    controls = [
        ("#stage", across_board(0.5)),
        ("#stage", across_board(1.5)),
        (section_button(3),),
        (section_button(4),),
        (".hand button",),
    ]
    for first, second in itertools.product(controls, repeat=2):
        print("double click on", first, "and", second)
        tab.open_game()
        tab.click(*first)
        tab.click(*second, count=2)

        # The second roll, which is a 4, is still there to play.
        tab.click(section_button(8))
        tab.expect(f"document.querySelector('{section_button(8)}').ariaLabel", "Section 8 drops 4 m")


def a_page_that_back_revives_has_the_moves_made_since(tab):
    tab.open_game()
    tab.click(section_button(8))
    tab.expect_heading("Roll 2 is a 4")
    tab.visit("/?game=2&rival=newton")
    tab.expect("!!document.querySelector('dialog[open]')", True)
    tab.call("Input.dispatchKeyEvent", type="keyDown", key="Escape", windowsVirtualKeyCode=27)
    tab.expect("!!document.querySelector('dialog[open]')", False)
    tab.click(section_button(7))
    tab.expect_heading("Roll 3 is a 2")

    tab.evaluate("window.is_later_page = true; history.back()")
    tab.expect("!window.is_later_page", True)
    tab.expect_heading("Roll 3 is a 2")


def a_link_that_cannot_be_copied_stays_and_counts_as_sent(tab):
    tab.open_challenge()
    tab.call("Browser.setPermission", permission={"name": "clipboard-write"}, setting="denied")
    tab.press(WINNING_MOVES)
    skip_to_the_finish(tab)
    tab.click(".name input")
    tab.call("Input.insertText", text="Bob")
    tab.click(".answer button")

    ann = {"name": "Ann", "moves": ANNS_MOVES + "DD", "seen": False}
    bob = {"name": "Bob", "moves": WINNING_MOVES.upper(), "seen": False}
    link = tab.origin + address_of({"game": 3, "challenger": ann, "answer": bob}, (",", ":"))
    is_shown = f"document.body.innerText.split('\\n').includes('Send them this link: {link}')"
    tab.expect(is_shown, True)
    time.sleep(20)
    assert tab.evaluate(is_shown), "the link has gone"

    tab.evaluate("document.querySelector('.afterward > button:last-child').click()")
    tab.expect("document.querySelector('.hand h2').textContent.startsWith('Roll 1 is')", True)
    assert not tab.evaluate("!!document.querySelector('dialog[open]')")


CANVASES = "[...document.querySelectorAll('canvas')]"

# A number for each canvas's pixels, which is 0 if it's blank. Reading a copy leaves it on the GPU.
PICTURES = CANVASES + """.map(canvas => {
    const pen = new OffscreenCanvas(canvas.width, canvas.height).getContext('2d', {willReadFrequently: true});
    pen.drawImage(canvas, 0, 0);
    const pixels = pen.getImageData(0, 0, canvas.width, canvas.height).data;
    return pixels.reduce((sum, byte) => (sum * 31 + byte) % 1000000007, 0);
})"""


def still_pictures(tab):
    """Waits until every canvas has been painted, and none is changing."""
    deadline, earlier = time.monotonic() + 30, None
    while (pictures := tab.evaluate(PICTURES)) != earlier or not (pictures and all(pictures)):
        assert time.monotonic() < deadline, f"the pictures are {pictures}"
        earlier = pictures
        time.sleep(1)
    return pictures


def skip_to_the_finish(tab):
    # On the GPU, a canvas's first frame is smoothed differently from the rest, so let that one pass.
    tab.expect(f"{PICTURES}.filter(picture => picture != 0).length", 2)
    tab.evaluate("document.querySelector('.clocks + button')?.click()")
    tab.expect("document.querySelector('.verdict').textContent", "You win by 0.369 s")


def the_pictures_come_back_after_the_graphics_restart(tab, is_raced):
    tab.open_challenge()
    tab.press(WINNING_MOVES if is_raced else WINNING_MOVES[:3])
    if is_raced:
        skip_to_the_finish(tab)
    else:
        tab.expect_heading("Roll 4 is a 4")
    pictures, text = still_pictures(tab), tab.evaluate("document.body.innerText")

    tab.evaluate(f"restored = 0; {CANVASES}.forEach(it => it.oncontextrestored = () => restored++)")
    tab.call("Browser.crashGpuProcess")
    tab.expect("restored", len(pictures))
    tab.expect(PICTURES, pictures)
    assert tab.evaluate("document.body.innerText") == text


def wipe_each_canvas_and_see_it_repainted(tab):
    """Does to one canvas at a time what a browser does when it gives back a lost one."""
    pictures = still_pictures(tab)
    for i in range(len(pictures)):
        tab.evaluate(f"""{{
            const canvas = {CANVASES}[{i}];
            canvas.getContext('2d').reset();
            canvas.dispatchEvent(new Event('contextrestored'));
        }}""")
        tab.expect(PICTURES, pictures)


def every_canvas_comes_back_however_often_it_is_wiped(tab):
    tab.open_challenge()
    wipe_each_canvas_and_see_it_repainted(tab)
    tab.press(WINNING_MOVES[:3])
    wipe_each_canvas_and_see_it_repainted(tab)
    tab.press(WINNING_MOVES[3:])
    skip_to_the_finish(tab)
    wipe_each_canvas_and_see_it_repainted(tab)

    # The slider holds the race in the middle.
    tab.click(".replay input")
    wipe_each_canvas_and_see_it_repainted(tab)


class QuietHandler(http.server.SimpleHTTPRequestHandler):
    def log_message(self, *_):
        pass


# These draw canvases in the GPU's process, even on a machine that has no GPU.
GPU_FLAGS = ["--enable-gpu", "--use-angle=swiftshader", "--enable-unsafe-swiftshader"]
GPU_FLAGS += ["--ignore-gpu-blocklist", "--enable-gpu-rasterization"]


@contextlib.contextmanager
def new_browser(origin, *more_flags):
    program = os.environ.get("CHROME_PATH") or shutil.which("chromium")
    assert program, "Put chromium on PATH, or set CHROME_PATH"
    with tempfile.TemporaryDirectory(ignore_cleanup_errors=True) as profile:
        flags = ["--headless", "--remote-debugging-pipe", "--disable-background-networking"]
        flags += ["--window-size=1280,900", f"--user-data-dir={profile}", *more_flags]
        if os.geteuid() == 0:
            flags.append("--no-sandbox")  # Chromium has no sandbox of its own for root.

        # Chromium takes its messages on descriptor 3, and answers on 4.
        command = ["sh", "-c", 'exec "$@" 3<&0 4>&1 >/dev/null 2>&1', "sh", program, *flags]
        with subprocess.Popen(command, stdin=subprocess.PIPE, stdout=subprocess.PIPE) as browser:
            try:
                yield Tab(browser, origin)
            finally:
                browser.terminate()


def main():
    handler = functools.partial(QuietHandler, directory=os.environ["SITE"])
    server = http.server.ThreadingHTTPServer(("127.0.0.1", 0), handler)
    threading.Thread(target=server.serve_forever, daemon=True).start()
    origin = f"http://127.0.0.1:{server.server_port}"

    # The first of these mostly waits, so it runs beside the rest, in a browser with no record.
    with new_browser(origin) as tab, new_browser(origin) as fresh, ThreadPoolExecutor() as pool:
        waiting = pool.submit(a_link_that_cannot_be_copied_stays_and_counts_as_sent, fresh)
        a_double_click_that_slips_plays_one_roll(tab)
        a_double_click_plays_one_roll_wherever_its_halves_land(tab)
        a_page_that_back_revives_has_the_moves_made_since(tab)
        every_canvas_comes_back_however_often_it_is_wiped(tab)
        waiting.result()

    # Chromium gives up on a GPU that keeps crashing, so each of these has its own.
    for is_raced in [True, False]:
        with new_browser(origin, *GPU_FLAGS) as tab:
            the_pictures_come_back_after_the_graphics_restart(tab, is_raced)


main()
