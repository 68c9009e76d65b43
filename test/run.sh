#!/bin/sh
# Tries the built program, $PROGRAM, in a pipeline. It runs in an empty folder.
set -eu
export XDG_STATE_HOME="$PWD/state"

printf 'ceiling 7\nalias AREA\nstation K1ABC-7\n' > net

# Gives the program these entries, and checks its exit code and its output.
check() {
  entries=$1 expected_code=$2 expected_output=$3
  shift 3
  code=0
  printf "$entries" | "$PROGRAM" net "$@" > out 2> err || code=$?
  if [ "$code" != "$expected_code" ] || [ "$(cat out)" != "$expected_output" ]; then
    echo "$entries: exit code $code, output '$(cat out)', messages: $(cat err)"
    exit 1
  fi
}

check 'k1abc-7\narea-3\n' 0 'K1ABC-7,AREA-3'
grep -q '4 of 7' err

check 'K1ABC-7 AREA-7\n' 1 ''
grep -q 'it takes 8 hops, and the ceiling is 7' err

check 'AREA-0 K1ABC-7\n' 1 ''
grep -q 'UNREACHABLE: K1ABC-7' err

check 'K1ABC-7\n' 2 '' --format 'area-0,{path}'
grep -q -- '--format: .* AREA$' err

# Latin-1, and then the private-use character that stands for its byte b7 in an argument.
check 'K1ABC-7 AREA\n' 2 '' --separator "$(printf '\267')"
grep -q -- '--separator: .*UTF-8' err
check 'K1ABC-7 AREA\n' 2 '' --format "$(printf 'Gr\374\337e via {path}')"
grep -q -- '--format: .*UTF-8' err
check 'K1ABC-7 AREA\n' 2 '' --separator "$(printf '\364\217\272\267')"
grep -q -- '--separator: .*UTF-8' err

# A file's name needn't be UTF-8.
check 'AREA\n' 0 'AREA' --history "$(printf 'caf\351')"
grep -qx AREA "$(printf 'caf\351')"

check '\nK1ABC-7\n \t\r\nAREA-3\n\n/done\nAREA-1\n' 0 'K1ABC-7,AREA-3'

check 'AREA-1\n' 0 'VIA AREA-1' --format 'VIA {path}'
check '/recall 2\n' 0 'K1ABC-7 AREA-3' --separator ' '
printf 'AREA-1\nK1ABC-7 AREA-3\n' | diff - state/relay-path/history

# Only that very name goes without a history.
check 'AREA\n' 0 'AREA' --history /dev/null
ln -s /dev/null nothing
check 'AREA\n' 3 'AREA' --history nothing
check 'AREA\n' 3 'AREA' --history /dev/./null
