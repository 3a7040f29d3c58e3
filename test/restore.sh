#!/bin/sh
# Backs up and restores the built server by the commands in README.md, just as they're shown there.
set -eu

readme=$(dirname "$0")/../README.md

# Runs the block of commands that has this text in it.
run_shown() {
  block=$(awk -v RS= -v text="$1" '/^    / && index($0, text) { print; exit }' "$readme")
  [ -n "$block" ] || { echo "README.md has no commands with: $1" >&2; exit 1; }
  eval "$block"
}

# Sends a request, and expects its status. It takes that, a token, a method, a path and any body.
call() {
  status=$(curl -s -m 30 -o reply -w '%{http_code}' --retry 20 --retry-delay 1 --retry-connrefused \
    -H "Authorization: Bearer $2" -H 'Content-Type: application/json' -X "$3" "$URL$4" -d "${5-}")
  [ "$status" = "$1" ] || { echo "$3 $4 got $status, and not $1" >&2; exit 1; }
}

field() { sed "s/.*\"$1\":\"\([^\"]*\)\".*/\1/" reply; }

add_person() {
  call 201 "$ADMIN_TOKEN" POST /people "{\"id\":\"$1\",\"name\":\"$1\",\"role\":\"$2\"}"
  field token
}

cite() {
  call 201 "$ian" POST /cases \
    '{"owner_id":"olga","address":"1 Elm St","description":"Loose stair","severity":"minor"}'
  field id
}

start() { run_shown '# Start'; }
stop() { run_shown '# Stop'; service=; }

service=
trap '[ -z "$service" ] || kill "$service"' EXIT
mkdir tmp
ln -s "$PROGRAM" tmp/main
export ADMIN_TOKEN=a-token-for-this-script-alone

for setting in '' 'office records/'; do
  if [ -n "$setting" ]; then export DATA="$setting"; else unset DATA; fi

  start
  call 200 "$ADMIN_TOKEN" PUT /severities/minor '{"correction_days":30,"extension_cap_days":20}'
  ian=$(add_person ian inspector)
  sue=$(add_person sue supervisor)
  olga=$(add_person olga owner)
  a=$(cite)
  call 200 "$olga" GET "/cases/$a/history"
  history=$(cat reply)
  stop
  run_shown '# Back up'

  start
  b=$(cite)
  call 204 "$ADMIN_TOKEN" DELETE /people/sue/token
  call 401 "$sue" GET /me
  stop

  # A restore from a backup that isn't there leaves the data alone.
  for mistaken in '' no-such-backup tmp; do
    if (backup=$mistaken; run_shown '# Restore') 2>/dev/null; then
      echo "'$mistaken' was restored" >&2
      exit 1
    fi
  done

  start
  call 200 "$olga" GET "/cases/$b"
  call 200 "$olga" GET "/cases/$a"
  shown=$(cat reply)
  stop
  run_shown '# Restore'

  start
  call 200 "$olga" GET "/cases/$a"
  [ "$(cat reply)" = "$shown" ]
  call 200 "$olga" GET "/cases/$a/history"
  [ "$(cat reply)" = "$history" ]
  call 404 "$olga" GET "/cases/$b"
  call 200 "$sue" GET /me
  call 204 "$ADMIN_TOKEN" DELETE /people/sue/token
  c=$(cite)
  stop

  start
  call 401 "$sue" GET /me
  call 200 "$olga" GET "/cases/$c"
  stop

  # The same backup still serves once the whole folder is lost.
  rm -r "${DATA:-data}"
  run_shown '# Restore'
  start
  call 200 "$olga" GET "/cases/$a"
  call 404 "$olga" GET "/cases/$c"
  stop
done
