# An account directory in memory, with the API that README.md describes. The other scripts import it.
# `python3 test/directory.py COMMAND...` serves the example's accounts for as long as that command runs.
import bisect
import http.server
import json
import os
import subprocess
import sys
import threading
import urllib.parse

PAGE_SIZE = 500
TOKEN = "placeholder-token"


class Directory:
    """A transfer ends once its account has been polled."""

    def __init__(self):
        self.accounts = {}
        self.version = 0
        self.sorted_usernames = []

    def add(self, username, employee_id, name, manager=None, documents=0):
        self.accounts[username] = {}
        return self.update(username, username=username, employee_id=employee_id, name=name,
                           manager=manager, sign_in="allowed", documents=documents)

    def update(self, username, /, **fields):
        self.version += 1
        self.accounts[username].update(fields, version=self.version)
        return self.accounts[username]

    def page(self, after):
        if not after:
            self.sorted_usernames = sorted(self.accounts)
        start = bisect.bisect_right(self.sorted_usernames, after)
        return [self.accounts[name] for name in self.sorted_usernames[start:start + PAGE_SIZE]]

    def finish_transfer(self, account):
        transfer = account.get("transfer")
        if transfer and transfer["state"] == "running":
            total = self.accounts[transfer["to"]]["documents"] + account["documents"]
            self.update(transfer["to"], documents=total)
            self.update(account["username"], documents=0, transfer={**transfer, "state": "confirmed"})

    def respond(self, method, path, query, if_match, body):
        if (method, path) == ("GET", ["accounts"]):
            return 200, {"accounts": self.page(query.get("after", ""))}
        if (method, path) == ("POST", ["accounts"]):
            return (409, {}) if body["username"] in self.accounts else (201, self.add(**body))

        username = path[1]
        account = self.accounts.get(username)
        if account is None:
            return 404, {}
        if if_match not in (None, f'"{account["version"]}"'):
            return 412, {}

        if method == "GET":
            self.finish_transfer(account)
            return 200, account
        if method == "PATCH":
            return 200, self.update(username, **body)
        if (method, path[2:]) == ("POST", ["transfers"]):
            return 201, self.update(username, transfer={**body, "id": f"t{self.version}", "state": "running"})
        if method == "DELETE":
            assert if_match and account["documents"] == 0 and account["transfer"]["state"] == "confirmed"
            del self.accounts[username]
            return 200, {}
        return 405, {}


def example():
    """Returns the directory that goes with roster.csv."""
    directory = Directory()
    directory.add("cy.young", "E1", "Cy Young")
    directory.add("ada.king", "E2", "Ada King", manager="cy.young", documents=12)
    return directory


def listen(directory, port):
    """Serves the directory until the script ends, and returns the settings that reach it."""

    class Handler(http.server.BaseHTTPRequestHandler):
        protocol_version = "HTTP/1.1"
        wbufsize = -1
        disable_nagle_algorithm = True

        def answer(self):
            assert self.headers["Authorization"] == f"Bearer {TOKEN}"
            url = urllib.parse.urlsplit(self.path)
            sent = self.rfile.read(int(self.headers.get("Content-Length", 0)))
            status, value = directory.respond(
                self.command, url.path.split("/")[1:], dict(urllib.parse.parse_qsl(url.query)),
                self.headers["If-Match"], json.loads(sent or "{}"))
            body = json.dumps(value).encode()
            self.send_response(status)
            self.send_header("Content-Length", str(len(body)))
            self.end_headers()
            self.wfile.write(body)

        do_GET = do_POST = do_PATCH = do_DELETE = answer

        def log_message(self, *_):
            pass

    server = http.server.ThreadingHTTPServer(("127.0.0.1", port), Handler)
    threading.Thread(target=server.serve_forever, daemon=True).start()
    return {"DIRECTORY_URL": f"http://127.0.0.1:{server.server_port}", "DIRECTORY_TOKEN": TOKEN}


def serve(directory):
    """Serves the directory on the test's port, and returns a function that runs the program."""
    settings = listen(directory, int(os.environ["PORT"]))

    def run(arguments, exit_code=0):
        result = subprocess.run([os.environ["PROGRAM"], *arguments.split()], env={**os.environ, **settings},
                                capture_output=True, text=True)
        assert result.returncode == exit_code, (result.returncode, result.stdout[-2000:], result.stderr[-2000:])
        return result.stdout

    return run


if __name__ == "__main__":
    sys.exit(subprocess.call(sys.argv[1:], env={**os.environ, **listen(example(), 0)}))
