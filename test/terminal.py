# Runs the built program on a pseudo-terminal, for the scripts beside this file.
import fcntl, os, pty, re, select, struct, subprocess, termios


class Terminal:
    def __init__(self, *arguments):
        self.ours, theirs = pty.openpty()
        fcntl.ioctl(self.ours, termios.TIOCSWINSZ, struct.pack("HHHH", 24, 80, 0, 0))
        command = [os.environ["PROGRAM"], *arguments]
        environment = {**os.environ, "TERM": "xterm-256color"}
        self.game = subprocess.Popen(command, stdin=theirs, stdout=theirs, env=environment)

    def __enter__(self):
        return self

    def __exit__(self, *_):
        self.game.kill()

    def press(self, keys, text):
        """Types the keys, and waits for them to bring the text to the screen."""
        os.write(self.ours, keys.encode())
        drawn = b""
        while text.encode() not in re.sub(rb"\x1b\[[0-9;?]*[a-zA-Z]", b"", drawn):
            assert select.select([self.ours], [], [], 60)[0], f"it didn't show {text}"
            drawn += os.read(self.ours, 1 << 16)

    def quit_with(self, keys):
        os.write(self.ours, keys.encode())
        assert self.game.wait(10) == 0
