#!/usr/bin/env python3
# Runs README.md's sample screen against the built server, since people copy it.
import contextlib, io, json, os, pathlib, random, re, signal, socket, subprocess, threading
import unittest

project = pathlib.Path(__file__).resolve().parent.parent
server_port = int(os.environ["PORT"])


def start_screen(port):
    """Runs the sample against this port, and returns its variables."""
    blocks = re.findall(r"```python\n(.*?)```", (project / "README.md").read_text("utf-8"), re.S)
    sample = {}
    with contextlib.redirect_stdout(io.StringIO()):
        exec("".join(blocks).replace("9000", str(port)), sample)
    return sample


def ask(sample, stand):
    """Asks about AF12 on this stand, from 07:00 to 08:30."""
    return sample["send"]({**sample["request"], "stand": stand})


class EchoingNetwork:
    """Relays to the server. Before each reply, it delivers any earlier ones again, in any order."""

    def __init__(self, rng):
        self.rng = rng
        self.replies = []
        self.front = socket.socket(type=socket.SOCK_DGRAM)
        self.front.bind(("127.0.0.1", 0))
        self.port = self.front.getsockname()[1]
        threading.Thread(target=self.relay, daemon=True).start()

    def relay(self):
        back = socket.socket(type=socket.SOCK_DGRAM)
        back.connect(("127.0.0.1", server_port))
        while True:
            request, screen = self.front.recvfrom(65535)
            late = self.rng.choices(self.replies, k=self.rng.randrange(4)) if self.replies else []
            back.send(request)
            self.replies.append(back.recv(65535))
            for reply in late + self.replies[-1:]:
                self.front.sendto(reply, screen)


class SampleScreen(unittest.TestCase):
    def setUp(self):
        options = ["--listen", f"127.0.0.1:{server_port}", "--plan", project / "example/plan.json"]
        self.server = subprocess.Popen([os.environ["PROGRAM"], *options], stdout=subprocess.PIPE)
        self.addCleanup(self.server.communicate)
        self.addCleanup(self.server.kill)
        self.assertIn(b"listening", self.server.stdout.readline())

    def test_a_question_after_a_timeout_gets_its_own_reply(self):
        sample = start_screen(server_port)
        self.addCleanup(sample["screen"].close)
        self.server.send_signal(signal.SIGSTOP)
        os.waitpid(self.server.pid, os.WUNTRACED)
        self.assertRaises(TimeoutError, ask, sample, "11")

        threading.Timer(1, self.server.send_signal, [signal.SIGCONT]).start()
        self.assertTrue(ask(sample, "11")["fits"])
        conflicts = [(it["rule"], it["flight"]) for it in ask(sample, "10L")["conflicts"]]
        self.assertEqual(conflicts, [("overlapping_stand", "EK29")])

    # A screen that restarts may get its old port, and so the replies to its last run's questions.
    def test_every_question_gets_its_own_reply_whatever_comes_late(self):
        rng = random.Random(1)
        network = EchoingNetwork(rng)
        for _run in range(30):
            sample = start_screen(network.port)
            with sample["screen"]:
                for _question in range(rng.randrange(20)):
                    shown = ask(sample, rng.choice(["10", "10L", "11", "12", "14", "unknown"]))
                    self.assertEqual(shown, json.loads(network.replies[-1]))


unittest.main()
