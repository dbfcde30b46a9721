#!/usr/bin/env python3
"""Runs two copies of the built server on one database, with a mail relay that speaks real TLS."""
import contextlib, email.policy, json, os, re, socketserver, ssl, subprocess, threading, time, urllib.error, urllib.request
from concurrent.futures import ThreadPoolExecutor

MECHANIC = "a-mechanics-token-for-this-script"
PORTS = [int(os.environ["PORT"]) + copy for copy in range(2)]
RELAY_PORT = PORTS[-1] + 1
SETTINGS = {
    "MECHANIC_TOKENS": f"max:{MECHANIC}",
    "SMTP": f"127.0.0.1:{RELAY_PORT}",
    "SSL_CERT_FILE": os.path.abspath("ca.pem"),
    "MAIL_FROM": "shop@example.com",
    "SHOP_URL": "https://shop.example.com/repairs",
    "STORAGE_CENTS_PER_DAY": "200",
}


def make_certificate():
    new = "openssl req -x509 -days 2 -nodes -newkey rsa:2048"
    for command in [
        f"{new} -subj /CN=ca -keyout ca.key -out ca.pem",
        f"{new} -subj /CN=relay -keyout relay.key -out relay.pem -CA ca.pem -CAkey ca.key"
        " -addext subjectAltName=IP:127.0.0.1 -addext basicConstraints=CA:FALSE",
    ]:
        subprocess.run(command.split(), check=True, capture_output=True)
    context = ssl.SSLContext(ssl.PROTOCOL_TLS_SERVER)
    context.load_cert_chain("relay.pem", "relay.key")
    return context


tls = make_certificate()
mails = []
recipients = {}  # Each address's subjects.

# The next connection waits at this barrier three times: as it opens, to be let go, and as it ends.
holds = []


class Relay(socketserver.BaseRequestHandler):
    def handle(self):
        hold = holds.pop() if holds else None
        if hold:
            hold.wait()
            hold.wait()
        try:
            self.talk(self.request.makefile("rwb"))
        except OSError:
            pass  # The server hangs up on a mail that it withdraws.
        if hold:
            hold.wait()

    def talk(self, stream):
        def say(reply):
            stream.write(reply + b"\r\n")
            stream.flush()

        say(b"220 ready")
        while command := stream.readline():
            if command == b"STARTTLS\r\n":
                say(b"220 go on")
                stream = tls.wrap_socket(self.request, server_side=True).makefile("rwb")
            elif command == b"DATA\r\n":
                say(b"354 go on")
                content = b""
                while (line := stream.readline()) != b".\r\n":
                    if not line:
                        return
                    content += line
                mail = email.message_from_bytes(content, policy=email.policy.default)
                mails.append(f"{mail['subject']}\n{mail.get_content()}")
                recipients.setdefault(str(mail["to"]), []).append(str(mail["subject"]))
                say(b"250 taken")
            else:
                say(b"250-relay\r\n250 STARTTLS" if command.startswith(b"EHLO") else b"250 ok")


def call(method, path, body=None, token=MECHANIC, copy=0):
    headers = {"content-type": "application/json"}
    if token:
        headers["authorization"] = f"Bearer {token}"
    data = None if body is None else json.dumps(body).encode()
    request = urllib.request.Request(f"http://127.0.0.1:{PORTS[copy]}{path}", data, headers, method=method)
    try:
        reply = urllib.request.urlopen(request, timeout=60)
    except urllib.error.HTTPError as refusal:
        reply = refusal
    return reply.status, json.loads(reply.read() or "null")


def ok(*arguments, **options):
    status, reply = call(*arguments, **options)
    assert status < 300, (status, reply)
    return reply


@contextlib.contextmanager
def held_mail(method, path, body=None):
    """Makes a request, and gives its reply. The mail that it causes waits at the relay until the block ends."""
    hold = threading.Barrier(2, timeout=60)
    holds.append(hold)
    reply = ok(method, path, body)
    hold.wait()  # The server has connected.
    yield reply
    hold.wait()  # The relay goes on.
    hold.wait()  # The mail has been taken or withdrawn.


def mailed(pattern):
    for _ in range(600):
        if found := re.search(pattern, "\n".join(mails)):
            return found
        time.sleep(0.1)
    raise AssertionError(f"nothing like {pattern} was mailed")


def received(address, count):
    for _ in range(600):
        if len(subjects := recipients.get(address, [])) >= count:
            return sorted(subjects)
        time.sleep(0.1)
    raise AssertionError(f"{address} only got {subjects}")


def sign_in():
    ok("POST", "/codes", {"email": "ann@example.com"}, token=None)
    code = mailed(r"Your code is ([\w-]+)")[1]
    return ok("POST", "/session", {"email": "ann@example.com", "code": code}, token=None, copy=1)["token"]


def change_while_the_relay_is_slow(ann):
    def part(cents):
        return {"kind": "part", "description": "Chain", "unit_cents": cents}

    for action, body, token, totals in [
        ("lines", part(1_000), MECHANIC, ["160.00"]),
        ("lines", part(0), MECHANIC, ["150.00"]),
        ("approve", {"total_cents": 15_000}, ann, []),
        ("decline", {"total_cents": 15_000}, ann, []),
        ("cancel", None, MECHANIC, []),
    ]:
        id = ok("POST", "/tickets", {"email": "ann@example.com", "bike": "Tourer", "problem": "Gears"})["id"]
        ok("POST", f"/tickets/{id}/lines", part(15_000))
        with held_mail("POST", f"/tickets/{id}/quote"):
            ok("POST", f"/tickets/{id}/{action}", body, token=token, copy=1)

        for total in totals:
            mailed(f"Please approve {total} for bike repair {id}\n")
        sent = re.findall(f"Please approve (.*) for bike repair {id}\n", "\n".join(mails))
        assert sent == totals, (action, sent)


def end_an_offer_while_the_relay_is_slow(ann):
    id = ok("POST", "/tickets", {"email": "ann@example.com", "bike": "Tourer", "problem": "Gears"})["id"]
    ok("POST", f"/tickets/{id}/quote")
    mailed(f"Please approve 0.00 for bike repair {id}\n")

    bell = {"reason": "No bell", "lines": [{"kind": "part", "description": "Bell", "unit_cents": 500}]}
    for ending, body, token in [("withdraw", None, MECHANIC), ("reject", None, ann), ("accept", {"total_cents": 500}, ann)]:
        with held_mail("POST", f"/tickets/{id}/offers", bell) as ticket:
            ok("POST", f"/tickets/{id}/offers/{ticket['offers'][-1]['id']}/{ending}", body, token=token, copy=1)
        assert not any("No bell" in mail for mail in mails), ending


def correct_an_address_while_the_relay_is_slow():
    bell = {"reason": "A loud bell", "lines": [{"kind": "part", "description": "Bell", "unit_cents": 500}]}
    for action, body in [("quote", None), ("offers", bell)]:
        wrong, right = f"wrong-{action}@example.com", f"right-{action}@example.com"
        id = ok("POST", "/tickets", {"email": wrong, "bike": "Tourer", "problem": "Gears"})["id"]
        subjects = [f"Please approve 0.00 for bike repair {id}"]
        if action == "offers":
            ok("POST", f"/tickets/{id}/quote")
            received(wrong, 1)
            subjects.append(f"An offer for bike repair {id}")

        with held_mail("POST", f"/tickets/{id}/{action}", body):
            ok("PUT", f"/tickets/{id}/email", {"email": right}, copy=1)
        assert received(right, len(subjects)) == sorted(subjects), recipients
        assert recipients.get(wrong, []) == subjects[:-1], recipients


def race_to_fill_the_largest_ticket(ann):
    new = {"email": "ann@example.com", "bike": "🚲" * 200, "problem": "🔧" * 4000}
    path = f"/tickets/{ok('POST', '/tickets', new)['id']}"
    ok("POST", f"{path}/lines", {"kind": "labor", "description": "Service", "unit_cents": 10_000})
    ok("POST", f"{path}/quote")

    ok("POST", f"{path}/approve", {"total_cents": 10_000}, token=ann)
    for work in ["wait-for-parts", "receive-parts", "start"]:
        ok("POST", f"{path}/{work}")

    part = {"kind": "part", "description": "🔩" * 200, "quantity": 50, "unit_cents": 100_000_000}
    with ThreadPoolExecutor(8) as pool:
        statuses = list(pool.map(lambda i: call("POST", f"{path}/lines", part, copy=i % 2)[0], range(205)))
    assert sorted(statuses) == [201] * 199 + [409] * 6, statuses

    total = 10_000 + 199 * 5_000_000_000
    ticket = ok("GET", path, token=ann, copy=1)
    assert ticket["status"] == "paused" and len(ticket["lines"]) == 200
    assert ticket["estimate_cents"] == sum(line["total_cents"] for line in ticket["lines"]) == total
    mailed(r"Please approve 9,950,000,100\.00")

    with ThreadPoolExecutor(8) as pool:
        approve = lambda i: call("POST", f"{path}/approve", {"total_cents": total}, token=ann, copy=i % 2)[0]
        statuses = list(pool.map(approve, range(8)))
    assert sorted(statuses) == [200] + [409] * 7, statuses

    ok("POST", f"{path}/start")
    ticket = ok("POST", f"{path}/finish")
    assert [approval["total_cents"] for approval in ticket["approvals"]] == [10_000, total]


def race_to_correct(path):
    """Each correction replaces 51 mails while they're being sent. The ticket ends up Ann's again."""
    before = ok("GET", path)
    with ThreadPoolExecutor(4) as pool:
        list(pool.map(lambda i: ok("PUT", f"{path}/email", {"email": f"typo{i}@example.com"}, copy=i % 2), range(12)))

    ok("PUT", f"{path}/email", {"email": "last@example.com"})
    received("last@example.com", 51)
    after = ok("PUT", f"{path}/email", {"email": "ann@example.com"})
    assert {**after, "address_changes": []} == before

    # Each entry begins where the last one ended.
    olds, news = ([change[end] for change in after["address_changes"]] for end in ["from_email", "to_email"])
    assert olds == ["ann@example.com"] + news[:-1], (olds, news)
    assert sorted(news[:-2]) == sorted(f"typo{i}@example.com" for i in range(12)), news
    assert news[-2:] == ["last@example.com", "ann@example.com"], news


def race_to_make_the_largest_offers():
    new = {"email": "ann@example.com", "bike": "🚲" * 200, "problem": "🔧" * 4000}
    id = ok("POST", "/tickets", new)["id"]
    path = f"/tickets/{id}"
    part = {"kind": "part", "description": "🔩" * 200, "quantity": 50, "unit_cents": 100_000_000}
    for _ in range(200):
        ticket = ok("POST", f"{path}/lines", part)
    ok("POST", f"{path}/quote")

    # Each offer replaces every line, so accepting one lapses the rest.
    offer = {"reason": "🛞" * 200, "lines": [part] * 20, "replaces": [line["id"] for line in ticket["lines"]]}
    with ThreadPoolExecutor(4) as pool:
        replies = list(pool.map(lambda i: call("POST", f"{path}/offers", offer, copy=i % 2), range(53)))
    assert sorted((status, reply.get("code")) for status, reply in replies) == [(201, None)] * 50 + [(409, "too_many_offers")] * 3
    return path


def race_over_the_largest_offers(ann):
    path = race_to_make_the_largest_offers()
    assert ok("GET", "/tickets", token=ann)["items"][0]["open_offers"] == 50
    mailed(r"It costs 9,000,000,000\.00 less")

    race_to_correct(path)

    total = 20 * 5_000_000_000
    offers = ok("GET", path, token=ann)["offers"]
    with ThreadPoolExecutor(8) as pool:
        accept = lambda i: call("POST", f"{path}/offers/{offers[i // 2]['id']}/accept", {"total_cents": total}, token=ann, copy=i % 2)[0]
        statuses = list(pool.map(accept, range(8)))
    assert sorted(statuses) == [200] + [409] * 7, statuses

    ticket = ok("POST", f"{path}/start")
    assert sorted(offer["status"] for offer in ticket["offers"]) == ["accepted"] + ["lapsed"] * 49
    assert len(ticket["lines"]) == 20 and [approval["total_cents"] for approval in ticket["approvals"]] == [total]


def correct_while_mail_pours_out():
    path = race_to_make_the_largest_offers()
    for i in range(30):
        ok("PUT", f"{path}/email", {"email": f"typo{i}@example.com"}, copy=i % 2)


@contextlib.contextmanager
def two_copies(**changed):
    servers = []
    try:
        for port in PORTS:
            settings = {**os.environ, **SETTINGS, **changed, "PORT": str(port)}
            server = subprocess.Popen([os.environ["PROGRAM"]], env=settings, stdout=subprocess.PIPE, stderr=open("log", "a"))
            servers.append(server)
            assert server.stdout.readline().startswith(b"ready"), open("log").read()
        yield
    finally:
        for server in servers:
            server.terminate()
            server.wait()


socketserver.ThreadingTCPServer.allow_reuse_address = True
relay = socketserver.ThreadingTCPServer(("127.0.0.1", RELAY_PORT), Relay)
relay.daemon_threads = True
threading.Thread(target=relay.serve_forever, daemon=True).start()

with two_copies():
    ann = sign_in()
    change_while_the_relay_is_slow(ann)
    end_an_offer_while_the_relay_is_slow(ann)
    correct_an_address_while_the_relay_is_slow()
    race_to_fill_the_largest_ticket(ann)
    race_over_the_largest_offers(ann)

# No relay is as fast as the log, so this keeps the jobs at their busiest.
with two_copies(SMTP="log"):
    correct_while_mail_pours_out()
