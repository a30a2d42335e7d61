#!/usr/bin/env python3
# Runs README.md's sample screen against the built server, since people copy it.
import contextlib, io, os, pathlib, re, signal, subprocess, threading, unittest

project = pathlib.Path(__file__).resolve().parent.parent
server_port = int(os.environ["PORT"])


def start_screen(port):
    """Runs the sample against this port, and returns its variables."""
    blocks = re.findall(r"```python\n(.*?)```", (project / "README.md").read_text("utf-8"), re.S)
    sample = {}
    with contextlib.redirect_stdout(io.StringIO()):
        exec("".join(blocks).replace("9000", str(port)), sample)
    return sample


def ask(sample, stand):
    """Asks about AF12 on this stand, from 07:00 to 08:30."""
    return sample["send"]({**sample["request"], "stand": stand})


class SampleScreen(unittest.TestCase):
    def setUp(self):
        options = ["--listen", f"127.0.0.1:{server_port}", "--plan", project / "example/plan.json"]
        self.server = subprocess.Popen([os.environ["PROGRAM"], *options], stdout=subprocess.PIPE)
        self.addCleanup(self.server.communicate)
        self.addCleanup(self.server.kill)
        self.assertIn(b"listening", self.server.stdout.readline())

    def test_a_question_after_a_timeout_gets_its_own_reply(self):
        sample = start_screen(server_port)
        self.addCleanup(sample["screen"].close)
        self.server.send_signal(signal.SIGSTOP)
        os.waitpid(self.server.pid, os.WUNTRACED)
        self.assertRaises(TimeoutError, ask, sample, "11")

        threading.Timer(1, self.server.send_signal, [signal.SIGCONT]).start()
        self.assertTrue(ask(sample, "11")["fits"])
        conflicts = [(it["rule"], it["flight"]) for it in ask(sample, "10L")["conflicts"]]
        self.assertEqual(conflicts, [("overlapping_stand", "EK29")])


unittest.main()
