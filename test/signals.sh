#!/bin/sh
# However the scaler ends, a real worker finishes its task, and keeps its slot until then.
. "$(dirname "$0")"/helpers.sh

# Its last task lasts until the file `finish` appears, or for 30 seconds.
cat > worker <<'END'
#!/bin/sh
trap 'leaving=1' TERM
echo "a worker's own output"
echo start >> record
while [ -z "$leaving" ]; do sleep 0.1; done
echo asked >> record
for _ in $(seq 300); do [ -e finish ] || sleep 0.1; done
echo end >> record
END
chmod +x worker
cat > config.json <<'END'
{"slots": 1, "poll_seconds": 0.2, "queues": [
  {"name": "a", "probe": ["false"], "worker": ["./worker"], "min": 1, "target_wait_seconds": 5}]}
END

recorded() { test "$(echo $(cat record))" = "$1"; }
trap 'touch finish; clean_up' EXIT

: > record
start_scaler 2> errors
wait_for recorded "start"
grep -q "a worker's own output" errors
if grep "own output" log; then exit 1; fi

# The worker of a killed scaler is asked to leave, and the next scaler waits for it.
kill -KILL $scaler
wait_for recorded "start asked"
start_scaler 2> errors
wait_for grep -q 'waiting for another scaler' log
sleep 1
recorded "start asked"
touch finish
wait_for recorded "start asked end start"

rm finish
kill -TERM $scaler
wait_for recorded "start asked end start asked"
kill -0 $scaler
touch finish
wait $scaler
recorded "start asked end start asked end"

# A log that nobody reads any more stops the scaler in the same way.
: > record
{ timeout 30 "$PROGRAM" config.json 2> /dev/null || echo $? > status; } | wait_for recorded "start"
test "$(cat status)" = 141
recorded "start asked end"
