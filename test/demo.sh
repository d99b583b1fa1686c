#!/bin/sh
# Runs the demo against the built relay, and checks that it prints what README.md shows.
set -e
python3 -B "$(dirname "$0")/../examples/demo.py" "$PROGRAM" "$PORT" > printed
diff - printed <<'END'
maple's lamp says that it's 192.168.1.20, and Ann hears 100.64.4.1
oak's lamp says that it's 192.168.1.20, and Ann hears 100.64.8.1
oak's lamp moves, and a lock takes its address
oak's lamp says that it's 192.168.1.77, and Ann hears 100.64.8.1
Ann pings oak's lamp, and 100.64.8.1 answers: hi
Ann fetches its page: <h1>Lamp settings</h1>
oak's owner ends the visit, and Ann's next packet is refused: no_visit
END
