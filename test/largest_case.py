"""Writes a case with 20 sources, 100 cards and 30 findings, and checks a class's marks on it."""
import http.client, json, os, re, socket, subprocess, sys, tempfile, time, uuid

TRAINEES = 4
INVITED = 300  # who are in the class too, and never start
PASSWORD = "a-long-test-password"
WIDE = "\U0001f9f5"  # as many bytes as one character can take


class Client:
    def __init__(self, port):
        self.port, self.cookie = port, ""

    def call(self, export, **arguments):
        headers = {
            "Content-Type": "application/json",
            "Origin": f"http://127.0.0.1:{self.port}",
            "Idempotency-Key": str(uuid.uuid4()),
            "Cookie": self.cookie,
        }
        connection = http.client.HTTPConnection("127.0.0.1", self.port, timeout=30)
        connection.request("POST", f"/_calls/{export}", json.dumps(arguments), headers)
        reply = connection.getresponse()
        body = reply.read()
        connection.close()
        assert reply.status == 200, (export, reply.status, body)
        cookies = reply.headers.get_all("Set-Cookie")
        if cookies:
            self.cookie = "; ".join(cookie.split(";")[0] for cookie in cookies)
        return json.loads(body)


def wait_for(find):
    for _ in range(300):
        if found := find():
            return found
        time.sleep(0.1)
    sys.exit("gave up waiting for the server")


def is_listening(port):
    with socket.socket() as probe:
        return probe.connect_ex(("127.0.0.1", port)) == 0


def join(port, log, name):
    client, seen = Client(port), len(open(log).read())
    details = dict(name=name, email=f"{name}@example.com", password=PASSWORD)
    client.call("account/join", **details, code=None)
    mail = wait_for(lambda: re.search(r"mail: +(\w+-\w+-\w+)\n", open(log).read()[seen:]))
    client.call("account/join", **details, code=mail[1])
    return client


def write_case(lead):
    """Cards 0 to 4 are from the first source, and so on. Every card supports every finding."""
    briefing = dict(factory="Largest", story="s" * 2000, citation_limit=12)
    case_id = lead.call("cases/create", briefing=briefing)

    def add(part, **details):
        return lead.call(f"authoring/add_{part}", case_id=case_id, details=details)

    sources = [add("source", name=f"Source {n}", kind="document") for n in range(20)]
    cards = [
        add("card", source=sources[n // 5], title="t" * 80, evidence=WIDE * 1000) for n in range(100)
    ]
    findings = [
        add("finding", topic="pay", statement=f"{n:200}", explanation=WIDE * 1000) for n in range(30)
    ]
    for finding in findings:
        for card in cards:
            link = dict(card=card, finding=finding)
            lead.call("notes/set_support", case_id=case_id, link=link, supports=True)
    return case_id, cards, findings


def check_deleting(lead, case_id):
    """Deleting sends the whole draft back, which has to fit in a request."""
    copy = lead.call("cases/duplicate", case_id=case_id)
    shown, notes = lead.call("cases/get", case_id=copy), lead.call("notes/list", case_id=copy)
    seen = dict(briefing=shown["briefing"], file=shown["file"], notes=notes) | {"class": []}
    lead.call("authoring/delete_draft", case_id=copy, seen=seen)
    assert [case["id"] for case in lead.call("cases/list")] == [case_id]


def invite_class(lead, case_id):
    for n in range(INVITED):
        lead.call("people/invite", name=WIDE * 100, email=f"invited{n}@example.com", role="trainee")
    people = [person["id"] for person in lead.call("people/list") if person["is_invited"]]
    began = time.monotonic()
    lead.call("classes/set_members", case_id=case_id, people=people, are_in=True)
    roster = lead.call("reports/roster", case_id=case_id)
    print(f"added and listed {INVITED} people in {time.monotonic() - began:.3f} s")
    statuses = sorted(person["status"] for person in roster)
    assert statuses == ["not_started"] * INVITED + ["working"] * TRAINEES
    return roster


def write_and_undo(trainee, case_id, finding, stance):
    where = dict(case_id=case_id, finding=finding)
    typed = dict(text=WIDE * 300, id=dict(run_id="run", number=1), revision=0)
    trainee.call("reports/set_stance", **where, stance=stance)
    trainee.call("reports/write_next_step", **where, typed=typed)
    dropped = trainee.call("reports/set_chosen", **where, is_chosen=False)
    trainee.call("reports/undo_drop", **where, dropped=dropped)


def check_marks(port, log):
    lead = Client(port)
    lead.call("account/sign_in", email="lead@example.com", password=PASSWORD)
    case_id, cards, findings = write_case(lead)
    check_deleting(lead, case_id)
    lead.call("stages/open", case_id=case_id, deadline=None)

    # Trainee n leaves out n findings, and cites only the first source's cards for one more. Every
    # finding gets the longest next step, and the first trainee follows them all up.
    for n in range(TRAINEES):
        trainee = join(port, log, f"trainee{n}")
        newest = lead.call("people/list")[-1]["id"]
        lead.call("classes/set_members", case_id=case_id, people=[newest], are_in=True)
        trainee.call("reports/start", case_id=case_id)
        for finding in findings[n:]:
            for card in cards[:5] if finding == findings[n] else cards[:12]:
                link = dict(card=card, finding=finding)
                trainee.call("reports/set_cited", case_id=case_id, link=link, is_cited=True)
            write_and_undo(trainee, case_id, finding, "follow_up" if n == 0 else "report")

    roster = invite_class(lead, case_id)
    counted = [person["id"] for person in roster if person["status"] == "working"]
    lead.call("stages/close", case_id=case_id, counted=counted)
    began = time.monotonic()
    reports = lead.call("debrief/reports", case_id=case_id)
    print(f"marked {len(reports)} reports in {time.monotonic() - began:.3f} s")
    assert len(reports) == TRAINEES
    for n, report in enumerate(sorted(reports, key=lambda report: report["author"])):
        verdicts = sorted(mark["verdict"] for mark in report["marks"]["chosen"])
        assert verdicts == ["corroborated"] * (29 - n) + ["one_source"], verdicts
        assert sorted(report["marks"]["overlooked"]) == sorted(findings[:n])
        assert report["marks"]["score"] == dict(earned=30 if n == 0 else 2 * (29 - n) - 1, best=60)
        next_steps = {mark["next_step"] for mark in report["marks"]["chosen"]}
        assert next_steps == {WIDE * 300 if n == 0 else ""}
    check_totals(lead, reports)


def check_totals(lead, reports):
    began = time.monotonic()
    totals = lead.call("totals/list")
    print(f"added up {len(totals)} people's marks in {time.monotonic() - began:.3f} s")
    assert len(totals) == TRAINEES
    for n, report in enumerate(sorted(reports, key=lambda report: report["author"])):
        credits, score = 0 if n == 0 else 29 - n, report["marks"]["score"]
        assert totals[report["author_id"]] == dict(cases=1, credits=credits, possible=30, score=score)


with tempfile.TemporaryDirectory() as folder:
    with socket.socket() as spare:
        spare.bind(("127.0.0.1", 0))
        port = spare.getsockname()[1]
    log = f"{folder}/log"
    settings = os.environ | dict(
        PORT=str(port),
        DATA=f"{folder}/data",
        SMTP="log",
        ADMIN_EMAIL="lead@example.com",
        ADMIN_PASSWORD=PASSWORD,
    )
    with open(log, "w") as output:
        server = subprocess.Popen([sys.argv[1]], env=settings, stdout=output, stderr=output)
    try:
        wait_for(lambda: is_listening(port))
        check_marks(port, log)
    finally:
        server.terminate()
        server.wait()
