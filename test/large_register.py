#!/usr/bin/env python3
"""Runs the built server with 20,000 people and 3,000 inquiries, and times what a registrar waits for."""
import json, os, random, re, subprocess, time, urllib.error, urllib.request, uuid

URL = os.environ["URL"]
PASSWORD = "a-long-password"
SLOWEST_SECONDS = 5  # This is far above the usual time, so that only a change in kind fails.
UNPROVEN = int(os.environ.get("UNPROVEN", 30))  # slow/all_unproven.sh closes all 3,000.


class Client:
    def __init__(self):
        self.cookie = ""

    def call(self, export, **arguments):
        headers = {"content-type": "application/json", "origin": URL, "cookie": self.cookie,
                   "idempotency-key": str(uuid.uuid4())}
        request = urllib.request.Request(f"{URL}/_calls/{export}", json.dumps(arguments).encode(), headers)
        try:
            reply = urllib.request.urlopen(request, timeout=60)
        except urllib.error.HTTPError as error:
            raise SystemExit(f"{export} got {error.code}: {error.read().decode()}")
        if cookies := reply.headers.get_all("set-cookie"):
            self.cookie = "; ".join(cookie.split(";")[0] for cookie in cookies)
        return json.loads(reply.read() or "null")

    def timed(self, export, **arguments):
        started = time.monotonic()
        result = self.call(export, **arguments)
        seconds = time.monotonic() - started
        print(f"{export}: {seconds * 1000:.0f} ms")
        assert seconds < SLOWEST_SECONDS
        return result


def eventually(attempt):
    for _ in range(3000):
        try:
            if result := attempt():
                return result
        except OSError:
            pass
        time.sleep(0.01)
    raise SystemExit("gave up waiting for the server")


def mailed_codes():
    return re.findall(r"mail: +(\w{4}-\w{4}-\w{4})\n", open("server.log").read())


def join(name):
    applicant, earlier = Client(), len(mailed_codes())
    details = {"name": name, "email": f"{name}@example.com", "password": PASSWORD}
    applicant.call("account/join", **details)
    applicant.call("account/join", **details, code=eventually(lambda: mailed_codes()[earlier:])[0])
    return applicant


def enter_register(registrar):
    """Enters 500 lines of 40, and returns the names in each, oldest first."""
    pick = random.Random(1).choice
    lines = [[pick("영동병상규") + pick("수호철일국민준현") for _ in range(40)] for _ in range(500)]
    for names in lines:
        line = {"people": [{"name": name, "hanja": "永洙"} for name in names], "source": "Vol. 1", "branch": "쾅" * 200}
        registrar.call("entries/start_line", generation=1, line=line)
    return lines


def draw_forebears(drawn, lines):
    """Gives 12 generations of a line, mostly blank, and perhaps with a wrong or a very common name."""
    names = drawn.choice(lines)[:12][::-1]
    kept = drawn.choice([0, 0.1, 0.4])
    forebears = [name if drawn.random() < kept else None for name in names[:-1]] + names[-1:]
    forebears[drawn.randrange(6, 12)] = drawn.choice([names[-1], names[-1], "永洙", "없음"])
    return forebears


def standing(forebears, lines):
    given = [(back, name) for back, name in enumerate(forebears) if name not in (None, "永洙")]
    count = sum(all(names[parent - back] == name for back, name in given)
                for names in lines for parent in range(len(forebears) - 1, len(names)))
    return ["no_line", "one_line", "several_lines"][min(count, 2)]


def inquire(applicant, forebears):
    return applicant.call("inquiries/send", typed={"applicant": "Grace", "forebears": forebears})


def check_unproven(registrar, sent):
    """Closes these inquiries, and enters a line that brings some of them back."""
    for inquiry in sent:
        seen = registrar.call("desk/review", id=inquiry)["basis"]
        registrar.call("decisions/close_unproven", seen=seen, message="Sorry.")
    assert all(it["standing"] == "unproven" for it in registrar.timed("desk/list") if it["id"] in sent)

    first = next(iter(sent))
    names = [name if name not in (None, "永洙") else "재원" for name in reversed(sent[first])]
    line = {"people": [{"name": name, "hanja": "永洙"} for name in names], "source": "Vol. 3"}
    registrar.timed("entries/start_line", generation=1, line=line)
    returned = {it["id"] for it in registrar.timed("desk/list") if it["standing"] == "new_line"}
    assert returned == {id for id, forebears in sent.items() if standing(forebears, [names]) != "no_line"}
    registrar.timed("decisions/leave_closed", seen=registrar.timed("desk/review", id=first)["basis"])


def check_near(registrar, applicant, lines):
    """Times the answers that make the most lines near, and those that take the longest to compare."""
    long_lines = sum(len(names) - 11 for names in lines)
    inquiry = inquire(applicant, ["永洙"] * 11 + ["없음"])
    review = registrar.timed("desk/review", id=inquiry, page=1000)
    assert review["near"]["line_count"] == long_lines and review["near"]["page"] == 1000
    registrar.timed("decisions/ask_about", seen=review["basis"], doubt={"one_too_many": 2},
                    message="Could you ask an older relative? " * 60)
    applicant.timed("inquiries/say_yes", seen=applicant.call("inquiries/one", id=inquiry)["version"])

    abroad = {"영수": "Young-soo", "동수": "Dong-soo"}
    names = next(names for names in lines if names[-1] in abroad)[:-13:-1]
    inquiry = inquire(applicant, [f"{abroad.get(name, name)} (永洙)" for name in names])
    review = registrar.timed("desk/review", id=inquiry)
    line = review["near"]["lines"][0]
    assert line["why"] == "spelling"
    registrar.timed("desk/not_entered", id=inquiry, parent_id=line["parent_id"])
    registrar.timed("corrections/add_spellings", seen={
        "inquiry_id": inquiry, "answers": review["answers"], "parent_id": line["parent_id"], "spellings": line["spellings"]})
    assert registrar.call("desk/review", id=inquiry)["standing"] == "one_line"

    # Everyone who wasn't given that spelling now begins a lookalike.
    inquiry = inquire(applicant, [abroad[names[0]]])
    review = registrar.timed("desk/review", id=inquiry)
    namesakes = sum(line.count(names[0]) for line in lines)
    assert review["lookalikes"]["line_count"] == namesakes - names.count(names[0])
    assert registrar.timed("register/search", typed=f"{abroad[names[0]]} (永洙)")["total"] == namesakes
    registrar.timed("decisions/ask", seen=review["basis"], back=2, in_hanja=False, message="X/" * 1000)


def check_undo(applicant):
    """Undoes a change to the longest answers, with the last step that an inquiry has room for."""
    def longest(letter):
        return {"applicant": letter * 100, "forebears": [letter * 60] * 12, "hometown": letter * 200, "story": letter * 2000}

    inquiry = applicant.call("inquiries/send", typed=longest("가"))
    for step in range(198):
        change = {"was": longest(chr(ord("가") + step)), "now": longest(chr(ord("가") + step + 1))}
        applicant.call("inquiries/change", id=inquiry, typed=change)
    shown = applicant.timed("inquiries/one", id=inquiry)
    applicant.timed("inquiries/undo", seen=shown["version"])
    assert applicant.call("inquiries/one", id=inquiry)["answers"] == shown["before_change"] == change["was"]
    assert len(applicant.timed("inquiries/events", id=inquiry)) == 200


def main():
    registrar = Client()
    eventually(lambda: urllib.request.urlopen(f"{URL}/healthz"))
    registrar.call("account/sign_in", email="admin@example.com", password=PASSWORD)
    lines = enter_register(registrar)
    drawn, sent = random.Random(2), {}
    for number in range(150):
        applicant = join(f"applicant{number}")
        for _ in range(20):
            forebears = draw_forebears(drawn, lines)
            sent[inquire(applicant, forebears)] = forebears

    listed = registrar.timed("desk/list")
    assert len(listed) == 3000
    for summary in listed[::30]:
        assert summary["standing"] == standing(sent[summary["id"]], lines)

    check_near(registrar, join("minho"), lines)
    check_undo(join("jiho"))
    inquiry = inquire(join("grace"), [None, None, "영수"])
    review = registrar.timed("desk/review", id=inquiry)
    assert review["comparison"]["line_count"] == sum(names[:-2].count("영수") for names in lines)
    parent = review["comparison"]["lines"][0]["parent_id"]
    registrar.timed("decisions/propose", seen=review["basis"], parent_id=parent, reason="The years.")
    registrar.timed("register/search", typed="Young-soo")
    registrar.timed("register/tree", open_ids=[], selected=parent)
    registrar.timed("register/profile", id=parent)
    registrar.timed("entries/start_line", generation=1, line={"people": [{"name": "태식"}], "source": "Vol. 2"})
    registrar.timed("decisions/confirm", seen=registrar.call("desk/review", id=inquiry)["basis"])
    check_unproven(registrar, dict(list(sent.items())[:UNPROVEN]))


settings = {"ADMIN_EMAIL": "admin@example.com", "ADMIN_PASSWORD": PASSWORD, "DATA": "data", "SMTP": "log"}
with open("server.log", "w") as log:
    server = subprocess.Popen([os.environ["PROGRAM"]], env=os.environ | settings, stdout=log, stderr=log)
    try:
        main()
    finally:
        server.terminate()
        server.wait()
