# What the full-size scripts share: starting the built server, calling it, and timing the calls.
import datetime, http.client, json, os, re, subprocess, sys, threading, time, uuid

PORT, URL, PASSWORD = int(os.environ["PORT"]), os.environ["URL"], "a-long-password-9"
MAX_SECONDS = 4
inviting = threading.Lock()  # The next code in the log has to be this invitation's.


class Client:
    def __init__(self, email=None):
        self.cookies = []
        if email:
            self.send("account/sign_in", email=email, password=PASSWORD)

    def send(self, path, expected=200, **arguments):
        connection = http.client.HTTPConnection("127.0.0.1", PORT, timeout=60)
        connection.request("POST", f"/_calls/{path}", json.dumps(arguments), {
            "content-type": "application/json",
            "origin": URL,
            "idempotency-key": uuid.uuid4().hex,
            "cookie": "; ".join(self.cookies),
        })
        reply = connection.getresponse()
        body = json.load(reply)
        assert reply.status == expected, (path, reply.status, body)
        self.cookies += [line.split(";")[0] for line in reply.headers.get_all("set-cookie", [])]
        return body


class Board(Client):
    def __init__(self):
        super().__init__("admin@example.com")
        self.today = self.send("closures/schedule")["today"]

    # A run of days that begins that many days after today.
    def days(self, ahead, length):
        return dict(first=self.today + ahead, last=self.today + ahead + length - 1)

    def count_holds(self):
        return sum(not it["is_confirmed"] for it in self.send("closures/schedule")["closures"])


# The server's own time, so that a busy machine doesn't count against it.
def cpu_seconds():
    with open(f"/proc/{server.pid}/stat") as stat:
        user, system = stat.read().rsplit(")", 1)[1].split()[11:13]
    return (int(user) + int(system)) / os.sysconf("SC_CLK_TCK")


def timed(what, client, path, **arguments):
    before = cpu_seconds()
    body = client.send(path, **arguments)
    seconds = cpu_seconds() - before
    print(f"{seconds:5.2f} s  {what}", flush=True)
    if seconds > MAX_SECONDS:
        too_slow.append(what)
    return body


def next_in_log(pattern):
    unread, deadline = "", time.monotonic() + 30
    while not (found := re.search(pattern, unread := unread + log.read())):
        assert time.monotonic() < deadline, f"the server never logged {pattern}"
        time.sleep(0.002)
    return found


def resident(board, number, section_id, walk_limit, car_count=5, takes_rides=False):
    email = f"resident{number}@example.com"
    with inviting:
        board.send("people/invite", name=f"Resident {number}", email=email, role="resident")
        code = next_in_log(r'reset#(\w+)"')[1]
    Client().send("reset/set_password", code=code, password=PASSWORD)
    client, cars = Client(email), [dict(id=i, name=f"Car {i}") for i in range(car_count)]
    household = dict(address=f"{number} Way", section_id=section_id, walk_limit=walk_limit, cars=cars)
    client.send("households/register", household=household | dict(takes_rides=takes_rides))
    return client


def date_of(day):
    return str(datetime.date(1970, 1, 1) + datetime.timedelta(day))


def change_household(what, client, **changes):
    saved = client.send("households/mine")
    timed(what, client, "households/update", change=dict(was=saved, now=saved | changes))


def delay(what, client, count):
    shown = timed(f"showing {what}", client, "rain_delay/preview", count=count)
    timed(what, client, "rain_delay/confirm", seen=shown)


def refused_delay(what, client, count):
    return timed(what, client, "rain_delay/preview", expected=400, count=count)["message"]


def serve(run):
    global log, server, too_slow
    too_slow = []
    settings = dict(
        DATA="data", SMTP="log", MAIL_FROM="app@example.com", SITE_URL=URL,
        ADMIN_EMAIL="admin@example.com", ADMIN_PASSWORD=PASSWORD,
    )
    with open("server.log", "w") as output, open("server.log") as log:
        server = subprocess.Popen(
            [os.environ["PROGRAM"]], env=os.environ | settings, stdout=output, stderr=output,
        )
        try:
            next_in_log(f"ready {PORT}")
            run()
        finally:
            server.terminate()
            server.wait()
    if too_slow:
        sys.exit(f"These took over {MAX_SECONDS} s: {'; '.join(too_slow)}.")
