#!/usr/bin/env python3
"""Runs the built program against a relay on a real socket, with real time, signals and terminals."""
import fcntl
import http.server
import itertools
import json
import os
import pty
import resource
import signal
import subprocess
import termios
import threading
import time
import urllib.error
import urllib.request

switches = []  # (is_on, when the relay switched)
delay_for = {True: 0, False: 0}  # The seconds that the relay takes to switch on, and off.
failing_until = 0  # Until this time, the relay answers 503 without switching.
has_command = threading.Event()
strays = [signal.SIGHUP, signal.SIGTSTP, signal.SIGUSR1, signal.SIGUSR2, signal.SIGALRM]


class Relay(http.server.BaseHTTPRequestHandler):
    def do_PUT(self):
        is_on = json.loads(self.rfile.read(int(self.headers["content-length"])))["on"]
        has_command.set()
        if time.monotonic() < failing_until:
            return self.send_error(503)
        time.sleep(delay_for[is_on])
        switches.append((is_on, time.monotonic()))
        self.send_response(204)
        self.end_headers()

    def log_message(self, *_):
        pass


def call(path, body=None):
    data = None if body is None else json.dumps(body).encode()
    request = urllib.request.Request(os.environ["URL"] + path, data, {"content-type": "application/json"})
    with urllib.request.urlopen(request, timeout=30) as reply:
        return json.load(reply)


def wait_until(test, interval=0.02):
    deadline = time.monotonic() + 60
    while not test():
        assert time.monotonic() < deadline, "gave up waiting"
        time.sleep(interval)


def launch(stdout, stderr):
    """Starts the service as a shell's job, or if it prints to a terminal, as that session's leader."""

    def prepare():
        for kind in [signal.SIGINT, *strays]:  # This script may have been started by nohup, or with &.
            signal.signal(kind, signal.SIG_DFL)
        if os.isatty(1):
            os.setsid()
            fcntl.ioctl(1, termios.TIOCSCTTY, 0)
        else:
            os.setpgid(0, 0)  # In a session of its own, the kernel would drop Ctrl-Z for it.

    return subprocess.Popen(
        [os.environ["PROGRAM"]],
        env={**os.environ, "RELAY_URL": f"http://127.0.0.1:{relay.server_port}"},
        stdout=stdout,
        stderr=stderr,
        preexec_fn=prepare,
    )


def start_service():
    with open("log", "a") as log:
        started = launch(subprocess.PIPE, log)
    assert started.stdout.readline().startswith(b"ready"), open("log").read()
    return started


def terminate_service():
    service.terminate()
    assert service.wait(20) == 0, service.returncode


def check_against_relay(step, index):
    """The step's record has to agree with what the relay saw, however busy this machine is."""
    (first, lit), (second, dark) = switches[2 * index : 2 * index + 2]
    assert first and not second, switches
    real_ms = (dark - lit) * 1000
    assert abs(real_ms - step["burned_ms"]) <= step["margin_ms"] + 0.01, (real_ms, step)


def logged_exposures(run):
    lines = [json.loads(line) for line in open("log")]
    return [line for line in lines if line["msg"] == "exposure" and line["run"] == run["id"]]


def run_to_the_end(plan, pause_ms, meanwhile=lambda: None):
    switches.clear()
    path = "/runs/" + call("/runs", {"plan": plan["id"], "pause_ms": pause_ms})["id"]
    meanwhile()
    wait_until(lambda: call(path)["status"] != "running")
    run = call(path)
    assert run["status"] == "completed", run
    for index, step in enumerate(run["steps"]):
        check_against_relay(step, index)
        assert step["burned_ms"] + step["margin_ms"] >= step["ms"], step
    return run


def test_a_whole_strip():
    plan = call("/strips", {"base_ms": 200, "interval": "1/3", "patches": 4})
    assert [step["ms"] for step in plan["steps"]] == [200, 252, 317, 400], plan
    run_to_the_end(plan, pause_ms=50)


def count_plans():
    """A page of large plans ends before its limit, so this follows `next` to the end."""
    listed, cursor = 0, ""
    while cursor is not None:
        page = call("/plans?limit=200&from=" + cursor)
        listed, cursor = listed + len(page["items"]), page.get("next")
    return listed


def test_the_largest_plans():
    earlier = count_plans()
    strip = call("/strips", {"base_ms": 86_400_000, "first": "-99/12", "interval": "1/12", "patches": 100})
    assert strip["steps"][-1]["ms"] == 86_400_000, strip
    offsets = [{"region": f"{i:x<100}", "stops": "-27"} for i in range(200)]
    for _ in range(200):
        plan = call("/prints", {"base_ms": 86_400_000, "offsets": offsets})
    assert len(plan["steps"]) == 201
    added = count_plans() - earlier
    assert added == 1 + 200, added


def test_the_longest_run():
    offsets = [{"region": f"{i:x<100}", "stops": "1"} for i in range(200)]
    run_to_the_end(call("/prints", {"base_ms": 1, "offsets": offsets}), pause_ms=0)
    assert len(switches) == 2 * 201


def check_area_against_relay(area, indexes):
    """The area's light has to agree with what the relay saw in these steps."""
    real_ms = sum(switches[2 * index + 1][1] - switches[2 * index][1] for index in indexes) * 1000
    assert abs(real_ms - area["burned_ms"]) <= area["margin_ms"] + 0.01, (real_ms, area)


def test_a_layered_print():
    offsets = [{"region": "sky", "stops": "+1/2"}, {"region": "face", "stops": "-1/2"}]
    plan = call("/prints", {"layered": True, "base_ms": 2000, "offsets": offsets})
    run = run_to_the_end(plan, pause_ms=300)
    assert [step["ms"] for step in run["steps"]] == [1414, 586, 828], run
    for area, indexes in zip(run["areas"], [[0, 1], [0, 1, 2], [0]], strict=True):
        check_area_against_relay(area, indexes)

    actions = [line["action"] for line in logged_exposures(run)]
    assert actions == ["expose", "dodge", "burn"], actions


def test_the_longest_layered_runs():
    strip = call("/strips", {"layered": True, "base_ms": 18, "interval": "1/12", "patches": 100})
    run = run_to_the_end(strip, pause_ms=0)
    assert len(run["areas"]) == 100
    for at, patch in enumerate(run["areas"]):
        check_area_against_relay(patch, range(at + 1))

    offsets = [{"region": f"{i:x<100}", "stops": "1"} for i in range(200)]
    run = run_to_the_end(call("/prints", {"layered": True, "base_ms": 1, "offsets": offsets}), pause_ms=0)
    assert len(run["areas"]) == 201
    for at, area in enumerate(run["areas"]):
        check_area_against_relay(area, {0, at})


def test_focusing():
    switches.clear()
    listed = [call("/plans?limit=1"), call("/runs?limit=1")]
    assert call("/focus", {"ms": 600_000}) == {"on": True} and len(switches) == 1
    assert call("/focus") == {"on": True}

    asked = time.monotonic()
    assert call("/focus", {"ms": 300}) == {"on": True}
    answered = time.monotonic()
    wait_until(lambda: call("/focus") == {"on": False})
    assert [is_on for is_on, _ in switches] == [True, False], switches
    # This allows for a busy machine. The scenes test the exact times.
    assert asked + 0.3 <= switches[1][1] <= answered + 0.8, (asked, answered, switches)

    assert call("/focus", {}) == {"on": True}
    assert call("/focus/off", {}) == {"on": False}
    assert [is_on for is_on, _ in switches] == [True, False, True, False], switches
    assert [call("/plans?limit=1"), call("/runs?limit=1")] == listed
    run_to_the_end(call("/prints", {"base_ms": 100}), pause_ms=0)


def test_signals_while_focusing():
    global service
    switches.clear()
    call("/focus", {"ms": 600_000})
    for stray in strays:
        service.send_signal(stray)
    time.sleep(0.1)
    assert call("/focus") == {"on": True} and len(switches) == 1, switches
    terminate_service()
    assert not switches[-1][0], "the lamp was left on"
    service = start_service()
    assert call("/focus") == {"on": False}


def cut_a_step_short(send_signals, slow_command=None):
    """Sends signals in a step, while the relay may be slow to switch on, or off. The shutdown has to be clean."""
    global service
    switches.clear()
    has_command.clear()
    if slow_command is not None:
        delay_for[slow_command] = 0.6
    run = call("/runs", {"plan": call("/prints", {"base_ms": 600_000})["id"]})
    wait_until(has_command.is_set)
    send_signals()
    exit_code = service.wait(20)
    wait_until(lambda: switches)
    delay_for.update({True: 0, False: 0})
    assert not switches[-1][0], "the lamp was left on"
    assert exit_code == 0, exit_code

    [logged] = logged_exposures(run)
    assert logged["status"] == "cut_short" and logged["planned_ms"] == 600_000, logged
    check_against_relay(logged, 0)

    service = start_service()
    saved = call("/runs/" + run["id"])
    assert saved["status"] == "terminated", saved
    assert saved["steps"][0]["burned_ms"] == logged["burned_ms"], saved


def test_sigterm_during_an_exposure(hangs_up):
    def terminate():
        wait_until(lambda: switches)
        time.sleep(0.3)
        service.terminate()
        deadline = time.monotonic() + 20
        while hangs_up and service.poll() is None and time.monotonic() < deadline:
            service.send_signal(signal.SIGHUP)  # These keep coming up to its last instant.

    cut_a_step_short(terminate)


def test_a_second_ctrl_c():
    def press_it_twice():
        service.send_signal(signal.SIGINT)
        time.sleep(0.3)
        service.send_signal(signal.SIGINT)

    cut_a_step_short(press_it_twice, slow_command=True)


def test_ctrl_z_and_other_signals_during_a_run():
    def send_them():
        wait_until(lambda: switches)
        time.sleep(0.5)
        service.send_signal(signal.SIGTSTP)
        wait_until(lambda: len(switches) >= 3)
        for stray in [signal.SIGUSR1, signal.SIGUSR2, signal.SIGALRM]:
            service.send_signal(stray)

    plan = call("/prints", {"base_ms": 1200, "offsets": [{"region": "sky", "stops": "+1"}]})
    run_to_the_end(plan, pause_ms=300, meanwhile=send_them)


def test_stray_signals_all_through_a_run():
    """They come before it, in its steps and in its pauses, and more than any queue would hold."""

    def send_some():
        for stray in strays:
            service.send_signal(stray)

    def send_until_it_ends():
        wait_until(lambda: send_some() or len(switches) == 6, interval=0.0001)

    send_some()
    plan = call("/strips", {"base_ms": 400, "interval": "1/3", "patches": 3})
    run_to_the_end(plan, pause_ms=200, meanwhile=send_until_it_ends)


def test_sigterm_after_ctrl_z():
    def send_both():
        wait_until(lambda: switches)
        time.sleep(0.5)
        service.send_signal(signal.SIGTSTP)
        time.sleep(0.3)
        service.terminate()

    cut_a_step_short(send_both, slow_command=False)


def test_signals_all_through_a_shutdown(first, slow_command):
    """Whatever began it, no later signal may change how it ends."""
    later = itertools.cycle([signal.SIGINT, signal.SIGTERM, *strays])

    def send_until_it_exits():
        service.send_signal(first)
        wait_until(lambda: service.send_signal(next(later)) or service.poll() is not None, interval=0)

    cut_a_step_short(send_until_it_exits, slow_command)


def test_losing_the_log(open_ends):
    """The log goes to a terminal or a pipe, whose other end is closed during a step."""
    global service
    terminate_service()
    reader, writer = open_ends()
    service = launch(writer, writer)
    os.close(writer)
    with open(reader, "rb") as shown:
        assert any(line.startswith(b"ready") for line in shown)

        def close_during_the_base():
            wait_until(lambda: switches)
            time.sleep(0.5)
            shown.close()

        plan = call("/prints", {"base_ms": 1200, "offsets": [{"region": "sky", "stops": "+1"}]})
        run_to_the_end(plan, pause_ms=300, meanwhile=close_during_the_base)

    assert [is_on for is_on, _ in switches] == [True, False, True, False], switches
    [run] = call("/runs?limit=1")["items"]
    for step in run["steps"]:  # This allows for a busy machine. The scenes test the exact times.
        assert step["burned_ms"] - step["margin_ms"] <= step["ms"] + 500, step
    terminate_service()

    service = start_service()
    assert call("/runs/" + run["id"]) == run


def is_up():
    try:
        urllib.request.urlopen(os.environ["URL"] + "/healthz", timeout=30).close()
    except OSError:
        return False
    return True


def test_losing_the_log_before_it_listens(open_ends):
    global service
    terminate_service()
    reader, writer = open_ends()
    os.close(reader)
    service = launch(writer, writer)
    os.close(writer)
    wait_until(is_up)
    run_to_the_end(call("/prints", {"base_ms": 100}), pause_ms=0)
    terminate_service()
    service = start_service()


def test_a_stalled_reader_of_the_ready_line():
    """It holds the timer back for 10 ms, and a run that's asked for in that time has to work too."""
    global service
    plan = call("/prints", {"base_ms": 100})
    terminate_service()
    reader, writer = os.pipe()
    os.write(writer, b"\n" * fcntl.fcntl(writer, fcntl.F_GETPIPE_SZ))
    service = launch(writer, subprocess.DEVNULL)
    os.close(writer)
    wait_until(is_up, interval=0)
    began = time.monotonic()
    run_to_the_end(plan, pause_ms=0)
    assert switches[0][1] - began < 3, "the timer waited for the reader"
    with open(reader, "rb") as shown:
        assert any(line.startswith(b"ready") for line in shown)
        terminate_service()
    service = start_service()


def test_a_stop_on_a_disk_that_takes_no_writes():
    """No run can start for 30 s after this."""
    switches.clear()
    plan = call("/prints", {"base_ms": 600_000, "offsets": [{"region": "sky", "stops": "0"}]})
    path = "/runs/" + call("/runs", {"plan": plan["id"], "pause_ms": 0})["id"]
    wait_until(lambda: switches)
    usual = resource.prlimit(service.pid, resource.RLIMIT_FSIZE)
    resource.prlimit(service.pid, resource.RLIMIT_FSIZE, (0, usual[1]))
    time.sleep(0.3)
    call(path + "/stop", {})
    wait_until(lambda: len(switches) >= 3)  # The second "off" follows the save that failed.

    resource.prlimit(service.pid, resource.RLIMIT_FSIZE, usual)
    wait_until(lambda: call(path)["status"] == "interrupted")
    base, sky = call(path)["steps"]
    assert base["status"] == "cut_short" and sky["status"] == "not_started", (base, sky)
    check_against_relay(base, 0)
    assert sum(is_on for is_on, _ in switches) == 1, switches


def start_on_new_data(folder):
    """This leaves behind any doubt about the lamp."""
    global service
    service.kill()
    service.wait()
    os.environ["DATA"] = folder
    service = start_service()
    switches.clear()


def start_without_data(**settings):
    """Returns the exit code."""
    env = {**os.environ, "RELAY_URL": f"http://127.0.0.1:{relay.server_port}", **settings}
    return subprocess.run([os.environ["PROGRAM"]], env=env, capture_output=True, timeout=20).returncode


def test_a_start_with_no_relay():
    env = {**os.environ, "DATA": "never_made"}
    env.pop("RELAY_URL", None)
    ended = subprocess.run([os.environ["PROGRAM"]], env=env, capture_output=True, timeout=20)
    assert ended.returncode == 2 and b"RELAY_URL" in ended.stderr, ended
    assert not os.path.exists("never_made")


def test_starts_that_cannot_open_their_data():
    start_on_new_data("beside_other_starts")
    call("/focus", {})
    assert start_without_data(DATA="mistyped", DATA_THERE="1") == 2
    assert start_without_data(DATA="log") == 1
    assert switches[-1][0], "the running copy's lamp was put out"

    service.kill()
    service.wait()
    switches.clear()
    assert start_without_data(DATA="log") == 1
    assert [is_on for is_on, _ in switches] == [False], switches


def test_a_crash_with_the_lamp_dark():
    global service
    start_on_new_data("crashed")
    plan = call("/prints", {"base_ms": 100})
    service.kill()
    service.wait()
    service = start_service()
    try:
        assert False, call("/runs", {"plan": plan["id"]})
    except urllib.error.HTTPError as refusal:
        assert refusal.code == 409 and json.load(refusal)["error"] == "lamp_in_doubt"


def test_sigterm_during_an_outage():
    global service, failing_until
    start_on_new_data("outage")
    run = call("/runs", {"plan": call("/prints", {"base_ms": 600_000})["id"]})
    wait_until(lambda: switches and switches[-1][0])
    del switches[:-1]  # An "off" from the start before may have come first.
    failing_until = time.monotonic() + 6
    service.terminate()
    assert service.wait(20) == 1, service.returncode
    assert not switches[-1][0], "the lamp was left on"

    service = start_service()
    check_against_relay(call("/runs/" + run["id"])["steps"][0], 0)


relay = http.server.ThreadingHTTPServer(("127.0.0.1", 0), Relay)
threading.Thread(target=relay.serve_forever, daemon=True).start()
service = start_service()
try:
    test_a_whole_strip()
    test_the_largest_plans()
    test_the_longest_run()
    test_a_layered_print()
    test_the_longest_layered_runs()
    test_focusing()
    test_signals_while_focusing()
    test_sigterm_during_an_exposure(hangs_up=False)
    for first, slow_command in itertools.product([signal.SIGTERM, signal.SIGINT], [True, False]):
        test_signals_all_through_a_shutdown(first, slow_command)
    test_a_second_ctrl_c()
    test_ctrl_z_and_other_signals_during_a_run()
    test_stray_signals_all_through_a_run()
    test_sigterm_after_ctrl_z()
    test_losing_the_log(os.pipe)
    test_losing_the_log(pty.openpty)
    test_sigterm_during_an_exposure(hangs_up=True)
    test_losing_the_log_before_it_listens(os.pipe)
    test_losing_the_log_before_it_listens(pty.openpty)
    for _ in range(5):  # One try can miss those 10 ms.
        test_a_stalled_reader_of_the_ready_line()
    test_a_stop_on_a_disk_that_takes_no_writes()
    test_a_start_with_no_relay()
    test_starts_that_cannot_open_their_data()
    test_a_crash_with_the_lamp_dark()
    test_sigterm_during_an_outage()
finally:
    service.kill()
    service.wait()
