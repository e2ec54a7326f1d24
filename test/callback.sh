#!/bin/sh
# Checks that the compiler lets a callback read the progression, and refuses each way to change it.
set -eu

package=$PWD
work=$(mktemp -d)
trap 'rm -rf "$work"' EXIT

stet new "$work/app" tool empty
cd "$work/app"
stet add "$package" music/choir

# Checks a program whose callback runs one statement. The planner is given a copy of the song, since
# the compiler would otherwise refuse an edit to it for another reason, even without `readonly`.
check() {
  cat > src/main.stet <<END
import music/choir { Chord, Limits, Note }
import io

port Editor { transpose() }
type Score { song: List<Chord> }
Score is Editor { fn transpose(edit self) { @song[0].notes[0].pitch += 1 } }

fn main() {
  var song: List<Chord> = [Chord { notes: [Note { voice: "bass", pitch: 48 }] }]
  var score = Score { song }
  given = copy song
  _ = with Editor = edit score {
    choir.$planner(given, Limits { max_offset: 30, max_drift: 10 }, (chords, interval) => {
      $1
      1.0
    })
  }
}
END
  stet check > "$work/report" 2>&1
}

fail() {
  echo "$1" >&2
  cat "$work/report" >&2
  exit 1
}

accepted() { check "$1" || fail "$planner's callback should be able to run: $1"; }

# A refusal only counts if its error has the expected words.
refused() {
  if check "$1"; then fail "$planner's callback shouldn't be able to run: $1"; fi
  grep -q "error: $2" "$work/report" || fail "This was refused for the wrong reason: $1"
}

for planner in plan plan_ahead; do
  accepted 'Log.line("{chords[interval.chord].notes[0].pitch} {song[0].notes[0].pitch}")'
  refused 'chords[0].notes[0].pitch += 1' 'immutable'
  refused 'song[0].notes[0].pitch += 1' '.*readonly'
  refused 'Editor.transpose()' '.*readonly'
  refused 'io.save("song.txt", "") catch _ {}' '.*readonly'
done
