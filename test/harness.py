"""What the scripts share: a real HTTP server to play the acquirer, and a way to run the program."""
import http.server
import os
import subprocess
import threading
import time

BATCH_HEADER = "transaction_id,reason_code,filing_date"
REPORT_HEADER = "transaction_id,reason_code,filing_date,decision,days,deadline,reason"
DROPPED = None  # The request is read, and its connection is closed without an answer.

# When each request arrived, and its path.
requests = []


def serve(reply_to):
    """Starts a server that keeps its connections open, and stops with the script. `reply_to` takes
    a request's path, and returns a status and a body, or DROPPED."""

    class Acquirer(http.server.BaseHTTPRequestHandler):
        protocol_version = "HTTP/1.1"
        disable_nagle_algorithm = True

        def do_GET(self):
            requests.append((time.monotonic(), self.path))
            reply = reply_to(self.path)
            if reply is DROPPED:
                self.close_connection = True
                return
            status, body = reply[0], reply[1].encode()
            self.send_response(status)
            self.send_header("Content-Length", str(len(body)))
            self.end_headers()
            self.wfile.write(body)

        def log_message(self, *_):
            pass

    server = http.server.ThreadingHTTPServer(("127.0.0.1", int(os.environ["PORT"])), Acquirer)
    threading.Thread(target=server.serve_forever, daemon=True).start()


def run_program(batch, *options):
    """Screens the batch against that server, and returns the exit code and the report's lines."""
    run = subprocess.run(
        [os.environ["PROGRAM"], *options],
        env={**os.environ, "ACQUIRER_URL": f"http://127.0.0.1:{os.environ['PORT']}"},
        input=batch, stdout=subprocess.PIPE, text=True,
    )
    return run.returncode, run.stdout.splitlines()
