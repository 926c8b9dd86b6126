#!/usr/bin/env python3
# Follows README.md's "Putting it online" in a clean clone, from the release to restoring a backup.
# It takes some minutes, so the gate doesn't run it.
import contextlib, http.cookiejar, json, os, socket, subprocess, sys, tempfile, uuid
import urllib.request
from datetime import datetime, timedelta, timezone
from pathlib import Path

PROJECT = Path(__file__).resolve().parent.parent
EMAIL, PASSWORD = "manager@example.com", "a-long-password"


def follow(step, **folders):
    """Runs a command just as README.md has it, with these folders in place of its capitals."""
    if f"`{step}`" not in Path("README.md").read_text():
        sys.exit(f"README.md no longer says `{step}`.")
    print(f"$ {step}", flush=True)
    if subprocess.run([folders.get(word, word) for word in step.split()]).returncode != 0:
        sys.exit(f"FAILED at `{step}`.")


@contextlib.contextmanager
def serving(data, **settings):
    """Starts the release, and gives a function that calls it as the manager."""
    with socket.socket() as spare:
        spare.bind(("127.0.0.1", 0))
        port = spare.getsockname()[1]
    browser = urllib.request.build_opener(
        urllib.request.ProxyHandler({}),
        urllib.request.HTTPCookieProcessor(http.cookiejar.CookieJar()),
    )

    def call(export, **arguments):
        request = urllib.request.Request(
            f"http://127.0.0.1:{port}/_calls/{export}",
            json.dumps(arguments).encode(),
            {"Content-Type": "application/json", "Idempotency-Key": str(uuid.uuid4())},
        )
        return json.loads(browser.open(request, timeout=30).read() or "null")

    settings.update(DATA=data, PORT=str(port))
    with subprocess.Popen(
        ["out/main"], env=settings, stdout=subprocess.PIPE, stderr=subprocess.STDOUT, text=True
    ) as server:
        try:
            if not any(line.startswith("ready") for line in server.stdout):
                sys.exit("The release didn't start.")
            call("account/sign_in", email=EMAIL, password=PASSWORD)
            yield call
        finally:
            server.terminate()


def first_start(data):
    return serving(data, ADMIN_EMAIL=EMAIL, ADMIN_PASSWORD=PASSWORD)


def log_bottle(call, label):
    point_id = call("points/add", details={"name": f"Tank {label}", "description": ""})
    yesterday = datetime.now(timezone(timedelta(hours=8))).date() - timedelta(days=1)
    call("bottles/log", details={
        "label": label, "kind_id": "general", "point_id": point_id, "day": str(yesterday),
        "time_of_day": "08:00:00", "volume": 500, "shelf": "",
    })


def expect_only_a(data):
    with serving(data, DATA_THERE="1") as call:
        rows = call("bottles/list", showing="kept", query={})["rows"]
    log = [(row["bottle"]["label"], row["bottle"]["level"]["free"]) for row in rows]
    if log != [("A", 500)]:
        sys.exit(f"The restored log has {log}.")
    print("The restored log has A with 500 mL free, and no B.", flush=True)


def try_cp():
    back_up = "cp -a FOLDER NEW_FOLDER"
    with first_start("stopped") as call:
        log_bottle(call, "A")
    follow(back_up, FOLDER="stopped", NEW_FOLDER="copy")
    with serving("stopped", DATA_THERE="1") as call:
        log_bottle(call, "B")
    follow(back_up, FOLDER="copy", NEW_FOLDER="copied-back")
    expect_only_a("copied-back")


def try_out_backup():
    back_up = "out/backup --from FOLDER --to NEW_FOLDER"
    with first_start("data") as call:
        log_bottle(call, "A")
        follow(back_up, FOLDER="data", NEW_FOLDER="backup")
        log_bottle(call, "B")
    follow(back_up, FOLDER="backup", NEW_FOLDER="restored")
    expect_only_a("restored")


with tempfile.TemporaryDirectory() as clone:
    subprocess.run(["git", "clone", "--quiet", PROJECT, clone], check=True)
    os.chdir(clone)
    follow("stet release --verify --target x86_64-linux-gnu")
    try_cp()
    follow("stet deploy docker")
    try_out_backup()
