#!/usr/bin/env python3
# Takes the largest letter that's allowed through the built server: 500 things, with every text at
# its longest in four-byte characters. It prints how long each call took.
import json, os, subprocess, time, urllib.error, urllib.request, uuid

URL = os.environ["URL"]
SETTINGS = {"ADMIN_EMAIL": "clerk@example.com", "ADMIN_PASSWORD": "a-long-password"}
browser = urllib.request.build_opener(urllib.request.ProxyHandler({}))
cookie = ""


def call(name, status=200, key=None, is_timed=True, **arguments):
    global cookie
    headers = {"content-type": "application/json", "origin": URL, "cookie": cookie}
    headers["idempotency-key"] = key or str(uuid.uuid4())
    request = urllib.request.Request(f"{URL}/_calls/{name}", json.dumps(arguments).encode(), headers)
    start = time.monotonic()
    try:
        reply = browser.open(request, timeout=60)
    except urllib.error.HTTPError as refusal:
        reply = refusal
    body = reply.read()
    assert reply.status == status, (name, reply.status, body[:300])
    cookie = "; ".join(it.split(";")[0] for it in reply.headers.get_all("set-cookie", [])) or cookie
    if is_timed:
        print(f"{name}: {status}, {len(body):,} bytes, {(time.monotonic() - start) * 1000:.0f} ms")
    return json.loads(body) if body else None


def wide(length, end=""):
    return "𠀀" * (length - len(end)) + end


def wait_for_server():
    for _ in range(300):
        try:
            return browser.open(f"{URL}/healthz", timeout=5)
        except OSError:
            time.sleep(0.1)
    raise SystemExit("The server didn't start.")


def contacts_given():
    return sum(listing.get("responsible") is not None for listing in call("directory/list"))


def send_letters():
    call("account/sign_in", email=SETTINGS["ADMIN_EMAIL"], password=SETTINGS["ADMIN_PASSWORD"])
    county, district = (call("bodies/add", details={"name": wide(100, end)}) for end in "CD")
    details = [{"name": wide(100, str(i)), "kind": "lamp", "place": wide(200)} for i in range(501)]
    *things, extra = [call("things/add", is_timed=False, details=one) for one in details]

    def record(body, answer, about=things, **options):
        shared = {"body": body, "date": "2020-02-20", "answer": answer, "words": wide(2000)}
        shared |= {"reference": wide(200), "contact": {"team": wide(100), "website": " " * 1600}}
        items = [{"thing": thing} for thing in about]
        return call("bulk_letters/record", items=items, shared=shared, **options)

    record(county, "accepted", things + [extra], status=400)
    assert record(county, {"referred": county}, status=400)["message"].count("No. ") == 500
    record(county, "declined")
    record(district, "accepted")

    # Every thing gets a remark, and a repeat still gets the same answer.
    report = record(county, "accepted", key="the-largest-letter")
    assert report["count"] == len(report["remarks"]) == 500
    assert record(county, "accepted", key="the-largest-letter") == report
    assert contacts_given() == 0

    assert len(call("letter_page/show", id=report["letter"])["things"]) == 500
    assert call("bulk_letters/strike", id=report["letter"], reason=wide(200)) == 500
    assert contacts_given() == 500

    # The strike is an update, but only for the council.
    dated = [listing for listing in call("directory/list") if listing["id"] != extra]
    assert len(dated) == 500
    assert all(it["updated"] == "2020-02-20" < it["updated_for_council"] for it in dated)

    assert len(call("bulk_drafts/brief", things=things, body=county)["topics"]) == 500
    assert call("bulk_letters/record_asking", things=things, body=county)["count"] == 500
    assert [len(body["things"]) for body in call("bodies/owed")] == [500]
    assert len(call("desk/choices")) == 501
    assert len(call("directory/thing", id=things[0])["history"]) == 4


server = subprocess.Popen([os.environ["PROGRAM"]], env=os.environ | SETTINGS, stderr=subprocess.DEVNULL)
try:
    wait_for_server()
    send_letters()
finally:
    server.kill()
    server.wait()
