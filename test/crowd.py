"""A thousand agents that stream from the built server at once."""
import ctypes
import itertools
import json
import selectors
import socket
import struct
import threading
from concurrent.futures import ThreadPoolExecutor
from contextlib import contextmanager

from harness import PORT, at_once, clear, crash_and_restart, current_table, report, report_links
from harness import wait_until

SO_ATTACH_FILTER, BPF_RETURN = 26, 6


@contextmanager
def flapping(flappers):
    """Each flapper is some links and a key, which reports and clears them as fast as it can."""
    is_over = threading.Event()

    def flap(links, key):
        for link in itertools.takewhile(lambda _: not is_over.is_set(), itertools.cycle(links)):
            report(f"link/{link}", key)
            clear(f"link/{link}", key)

    with ThreadPoolExecutor(len(flappers)) as threads:
        running = [threads.submit(flap, *flapper) for flapper in flappers]
        try:
            yield
        finally:
            is_over.set()
        for flapper in running:
            flapper.result()


class Agent:
    """One stream. It keeps its last table, and notes any that names what's `forbidden`."""

    def __init__(self, router, key):
        self.router, self.status, self.has_ended = router, None, False
        self.unread, self.body, self.last = b"", b"", None
        self.forbidden, self.is_excused, self.stale = [], False, 0
        self.socket = socket.socket()
        # With loopback's own packet size, the kernel would hold megabytes for each stream.
        self.socket.setsockopt(socket.IPPROTO_TCP, socket.TCP_MAXSEG, 1400)
        self.socket.connect(("127.0.0.1", PORT))
        self.socket.sendall(
            f"GET /routers/{router}/repairs/stream HTTP/1.1\r\n"
            f"Host: localhost\r\nAuthorization: Bearer {key}\r\n\r\n".encode()
        )

    def read(self):
        try:
            received = self.socket.recv(1 << 20)
        except ConnectionError:
            received = b""
        self.has_ended = not received
        self.unread += received
        if self.status is None and b"\r\n\r\n" in self.unread:
            head, _, self.unread = self.unread.partition(b"\r\n\r\n")
            self.status = int(head.split()[1])
            self.has_ended = self.status != 200

        while self.status == 200 and (line_end := self.unread.find(b"\r\n")) >= 0:
            start, size = line_end + 2, int(self.unread[:line_end], 16)
            if len(self.unread) < start + size + 2:
                break
            self.has_ended |= size == 0
            self.body += self.unread[start : start + size]
            self.unread = self.unread[start + size + 2 :]

        *events, self.body = self.body.split(b"\n\n")
        for event in events:
            if b"data: " in event:
                self.last = event.partition(b"data: ")[2]
                self.stale += not self.is_excused and any(text in event for text in self.forbidden)
            self.is_excused = False

    def table(self):
        assert self.status in (None, 200), f"{self.router}'s agent got {self.status}"
        assert not self.has_ended, f"{self.router}'s stream ended"
        return self.last and json.loads(self.last)


class Crowd:
    """Streams for all of these keys, which a thread reads promptly."""

    def __init__(self, keys):
        self.agents = [Agent(router, key) for router, key in keys.items()]
        self.selector = selectors.DefaultSelector()
        for agent in self.agents:
            self.selector.register(agent.socket, selectors.EVENT_READ, agent)
        self.start_reading()

    def __enter__(self):
        for agent in self.agents:
            wait_until(agent.table, f"{agent.router}'s agent got no table")
        return self

    def __exit__(self, *_):
        self.stop_reading()
        for agent in self.agents:
            agent.socket.close()

    def start_reading(self):
        def keep_reading():
            while self.is_reading:
                self.read(0.01)

        self.is_reading, self.reader = True, threading.Thread(target=keep_reading, daemon=True)
        self.reader.start()

    def stop_reading(self):
        self.is_reading = False
        self.reader.join()

    def go_silent(self):
        """Has Linux drop every packet for these sockets, so that the server hears nothing back."""
        self.stop_reading()
        drop = ctypes.create_string_buffer(struct.pack("HBBI", BPF_RETURN, 0, 0, 0))
        program = struct.pack("HP", 1, ctypes.addressof(drop))
        for agent in self.agents:
            agent.socket.setsockopt(socket.SOL_SOCKET, SO_ATTACH_FILTER, program)

    def read(self, timeout):
        for ready, _ in self.selector.select(timeout):
            ready.data.read()
            if ready.data.has_ended:
                self.selector.unregister(ready.fileobj)

    def forbid(self, texts):
        """Excuses the tables that have begun to arrive, however far behind the reader is."""
        self.stop_reading()
        self.read(0)
        for agent in self.agents:
            agent.forbidden += texts
            agent.is_excused = bool(agent.unread or agent.body)
        self.start_reading()

    def check_streams(self):
        """Every stream is still open and has had a table, though maybe not the latest."""
        assert all(agent.table() for agent in self.agents)

    def await_tables(self, table_of=current_table):
        def await_table(agent):
            table = table_of(agent.router)
            wait_until(lambda: agent.table() == table, f"{agent.router}'s agent is out of date")

        at_once(4, await_table, self.agents)
        assert not any(agent.has_ended for agent in self.agents), "a stream ended"


@contextmanager
def crash_in_an_outage(keys, links, before_crash):
    """Fails 2,000 links and crashes. Gives the agents once they're back and one link is cleared."""
    with Crowd(keys) as crowd:
        report_links(links[:2000])
        before_crash(crowd)

    crash_and_restart()
    with Crowd(keys) as crowd:
        crowd.await_tables()
        clear(f"link/{links[0]}")
        yield crowd
