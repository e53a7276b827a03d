#!/usr/bin/env python3
"""Times a build of the server on a busy shop's day.

    slow/day.py tmp/main [--window N] [--scale F] [--same-answers] ...

The seller first sends 20,000 charts, their stock and a million reports. Then 100,000 batches go over
one connection, up to 100 at a time, while the seller sends 2,000 more changes a second.
"""
import argparse, hashlib, itertools, json, os, pickle, random, socket, subprocess, tempfile
import threading, time

TOKEN = "0123456789abcdef0123456789abcdef"
MEASUREMENTS = {"chest": 800, "waist": 620, "hips": 840, "inseam": 680}
LETTERS = "3XS XXS XS S M L XL XXL 3XL 4XL 5XL 6XL".split()
OUTCOMES = ["kept"] * 6 + ["too_small"] * 2 + ["too_large", "other_return"]


def make_day(scale, style, deadline_ms, max_age):
    rng, age_rng = random.Random(1), random.Random(2)  # Ages change nothing else in the day.
    garment_count, buyer_count = int(20_000 * scale), int(300_000 * scale)
    prefix = {"long": "a garment with a very long name, number ", "escaped": "v\u00eatement-"}
    names = [f"{prefix.get(style, 'sku-')}{i}" for i in range(garment_count)]
    popularity = list(itertools.accumulate(1 / (i + 10) for i in range(garment_count)))
    sizes = {}

    def line(**fields):
        if style == "spaced":
            return json.dumps(fields, sort_keys=True).encode() + b"\n"
        return json.dumps(fields, separators=(",", ":")).encode() + b"\n"

    def popular(count):
        return rng.choices(names, cum_weights=popularity, k=count)

    def body():
        build = rng.randrange(330)
        chosen = rng.sample(list(MEASUREMENTS), rng.randint(3, 4))
        return {name: MEASUREMENTS[name] + build + rng.randrange(40) for name in chosen}

    def purchase(garment):
        return dict(garment=garment, size=rng.choice(sizes[garment]), outcome=rng.choice(OUTCOMES))

    def report():
        buyer = f"buyer-{rng.randrange(buyer_count)}"
        return line(type="report", buyer=buyer, body_mm=body(), purchase=purchase(popular(1)[0]))

    def stock(garment, size, sold_out):
        return line(type="set_stock", garment=garment, size=size, sold_out=sold_out)

    def later_change():
        if rng.random() < 0.8:
            return report()
        garment = popular(1)[0]
        return stock(garment, rng.choice(sizes[garment]), rng.random() < 0.1)

    def batch():
        count = 1000 if rng.random() < 0.01 else rng.randint(24, 96)
        page = {}
        while len(page) < min(count, garment_count // 2):
            page.update(dict.fromkeys(popular(count - len(page))))
        history = [purchase(garment) for garment in popular(rng.randint(0, 40))]
        if max_age is not None:
            history = [dict(bought, age_days=age_rng.randint(0, max_age)) for bought in history]
        shopper = dict(id=f"buyer-{rng.randrange(buyer_count)}", body_mm=body(), history=history)
        return line(type="advise", deadline_ms=deadline_ms, shopper=shopper, garments=list(page))

    charts = []
    for garment in names:
        count = rng.randint(5, 12)
        sizes[garment] = rng.choice([LETTERS[:count], [str(30 + 2 * i) for i in range(count)]])
        step, fits = 400 // count, {}
        for name in rng.sample(list(MEASUREMENTS), rng.randint(2, 4)):
            least = MEASUREMENTS[name] + rng.randint(-20, 20)
            fits[name] = [[least + step * i, least + step * (i + 1)] for i in range(count)]
        chart = dict(sizes=sizes[garment], fits_mm=fits)
        charts.append(line(type="set_chart", garment=garment, chart=chart))
        charts += [stock(garment, size, True) for size in sizes[garment] if rng.random() < 0.1]

    reports = [report() for _ in range(int(1_000_000 * scale))]
    batches = [batch() for _ in range(int(100_000 * scale))]
    return charts, reports, batches, [later_change() for _ in range(100_000)]


def exchange(connection, lines, window, on_bytes=None):
    """Sends the lines, with up to `window` awaiting their replies, and returns the seconds taken."""
    data = memoryview(b"".join(lines))
    ends = [0, *itertools.accumulate(map(len, lines))]
    buffer = bytearray(1 << 18)
    sent = answered = 0
    start = time.perf_counter()
    while answered < len(lines):
        allowed = ends[min(answered + window, len(lines))]
        if sent < allowed:
            try:
                sent += connection.send(data[sent:allowed], socket.MSG_DONTWAIT)
            except BlockingIOError:
                pass
        size = connection.recv_into(buffer)
        assert size > 0, "the server closed the connection"
        if on_bytes:
            on_bytes(buffer[:size])
        if buffer.startswith((b'{"type":"ok', b'{"type":"rec')):
            answered += buffer.count(b"\n", 0, size)
            continue
        at = buffer.find(b"\n", 0, size)  # This is quicker than counting, if the lines are long.
        while at >= 0:
            answered += 1
            at = buffer.find(b"\n", at + 1, size)
    return time.perf_counter() - start


def main():
    parser = argparse.ArgumentParser(description=__doc__)
    parser.add_argument("program", nargs="?", default=os.environ.get("PROGRAM"))
    parser.add_argument("--port", type=int, default=int(os.environ.get("PORT", 9417)))
    parser.add_argument("--window", type=int, default=1000, help="changes awaiting their replies")
    parser.add_argument("--batch-window", type=int, default=100)
    parser.add_argument("--scale", type=float, default=1.0)
    parser.add_argument("--style", choices=["plain", "spaced", "long", "escaped"], default="plain")
    parser.add_argument("--max-age", type=int, help="give each purchase an age, of up to this")
    parser.add_argument("--data", help="a folder to keep the data in")
    parser.add_argument("--only-batches", action="store_true", help="for data that's already there")
    parser.add_argument("--count-late", action="store_true")
    parser.add_argument("--same-answers", action="store_true",
                        help="leave out what depends on timing, and print a hash of the replies")
    options = parser.parse_args()

    recipe = (options.scale, options.style, 600_000 if options.same_answers else 20, options.max_age)
    cache = os.path.join(tempfile.gettempdir(), "size-advice-day-%s-%s-%s-%s" % recipe)
    if not os.path.exists(cache):
        with open(cache, "wb") as file:
            pickle.dump(make_day(*recipe), file)
    with open(cache, "rb") as file:
        charts, reports, batches, later = pickle.load(file)

    with tempfile.TemporaryDirectory() as folder:
        start = time.perf_counter()
        server = subprocess.Popen(
            [options.program, "--listen", f"127.0.0.1:{options.port}"], stdout=subprocess.PIPE,
            env=dict(os.environ, TOKENS=f"shop:{TOKEN}", DATA=options.data or f"{folder}/data"))
        try:
            assert server.stdout.readline(), "the server didn't start"
            print(f"start    {time.perf_counter() - start:7.3f} s")
            run_day(options, server, charts, reports, batches, later)
        finally:
            server.terminate()
            server.wait()


def run_day(options, server, charts, reports, batches, later):
    def connect():
        connection = socket.create_connection(("127.0.0.1", options.port))
        connection.setsockopt(socket.IPPROTO_TCP, socket.TCP_NODELAY, 1)
        return connection

    def cpu_seconds():
        with open(f"/proc/{server.pid}/stat") as file:
            return [int(ticks) / 100 for ticks in file.read().split()[13:15]]

    def phase(name, connection, lines, window):
        digest, late = hashlib.sha256(), []
        on_bytes = digest.update if options.same_answers else None
        if options.count_late:
            on_bytes = lambda piece: late.append(piece.count(b'"late":true'))
        before = cpu_seconds()
        seconds = exchange(connection, lines, window, on_bytes)
        user, system = (b - a for a, b in zip(before, cpu_seconds()))
        with open(f"/proc/{server.pid}/status") as file:
            peak = next(int(row.split()[1]) for row in file if row.startswith("VmHWM")) / 1024
        print(f"{name:8} {seconds:7.3f} s   user {user:.2f}  system {system:.2f}  peak {peak:.1f} MB",
              digest.hexdigest()[:16] if options.same_answers else "",
              f"{sum(late)} late" if options.count_late else "", flush=True)

    seller, is_over = connect(), threading.Event()
    exchange(seller, [b'{"type":"sign_in","token":"%s"}\n' % TOKEN.encode()], 1)
    if not options.only_batches:
        phase("charts", seller, charts, options.window)
        phase("reports", seller, reports, options.window)

    def go_on_selling():
        for at in itertools.cycle(range(0, len(later), 10)):
            if is_over.wait(max(0, 0.005 - exchange(seller, later[at:at + 10], 10))):
                return

    selling = threading.Thread(target=go_on_selling, daemon=True)
    if not options.same_answers:
        selling.start()
    phase("batches", connect(), batches, options.batch_window)
    is_over.set()
    if selling.is_alive():
        selling.join()


main()
