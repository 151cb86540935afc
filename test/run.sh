#!/bin/sh
# Runs the built program, $PROGRAM, on real files, and then has Python run and import what it wrote.
set -eu

# This one asks a question, writes a file, and has Windows line breaks and a Latin-1 pound sign.
printf '%s\r\n' \
  '# coding: latin-1' \
  'rate = float(input())' \
  'def cost(hours):' \
  "    return f'$(printf '\243'){hours * rate}'" \
  'with open("result", "w", encoding="utf-8") as out:' \
  '    out.write(cost(2))' > pay.py

"$PROGRAM" pay.py organized.py > explanation
test ! -e result
grep -q 'cost: rate' explanation
python3 -c 'import re; assert not re.search(rb"(?<!\r)\n", open("organized.py", "rb").read())'

python3 -c 'import organized; assert organized.cost(3, 2.5) == "\xa37.5"' < /dev/null
test ! -e result
echo 10 | python3 organized.py
test "$(cat result)" = '£20.0'

# Neither kind of link is a way to overwrite the script.
cp pay.py original
ln -s pay.py soft.py
ln pay.py hard.py
for link in soft.py hard.py; do
  code=0
  "$PROGRAM" --force pay.py "$link" 2> error || code=$?
  test "$code" = 2
  grep -q 'the script itself' error
  cmp pay.py original
done

# 20,000 lines are far more than any first project has.
python3 -c '
for i in range(4000):
    print(f"K{i} = {i}\nv{i} = str(K{i})\nv{i} += \"!\"\ndef f{i}(): return v{i}\nprint(f{i}())")
' > large.py
"$PROGRAM" large.py large_organized.py > /dev/null
python3 large.py > before
python3 large_organized.py > after
cmp before after
test "$(python3 -c 'import large_organized as m; print(m.f3999("passed"))')" = passed

# In as long a chain of calls, the last function needs the first one's variable.
python3 -c '
print("def f0(): return rate\nrate = input()")
for i in range(1, 4000):
    print(f"K{i} = [f{i - 1}]\n\ndef f{i}():\n    return K{i}[0]()\n")
' > chain.py
"$PROGRAM" --tests test_chain.py chain.py chain_organized.py > explanation
test "$(grep -c ': set rate first\.$' explanation)" = 4000
python3 test_chain.py 2>&1 | grep -q '^OK (skipped=4000)$'

# A kept value and a kept list are there after an import, with the constants that needn't wait.
python3 -c '
print("def f0(): return [1, 2]")
for i in range(1, 500):
    print(f"def f{i}(): return f{i - 1}()")
print("DECK = f499()\nseen = []")
for i in range(4000):
    print(f"\n# number {i}\nK{i} = len(DECK) + {i}\nseen.append({i})\n")
print("DECK.append(3)\nSIZE = len(DECK)\nprint(SIZE, len(seen))")
' > kept.py
"$PROGRAM" --keep DECK --keep seen kept.py kept_organized.py > explanation
test "$(grep -c 'you asked to keep' explanation)" = 2
test "$(python3 -c 'import kept_organized as m; print(m.DECK, m.K3999, m.seen)')" = '[1, 2] 4001 []'
test "$(python3 kept_organized.py)" = '3 4000'

# The clock, the class and the configuring are each at the end of a long chain of calls.
python3 -c '
print("import collections, logging.config, pickle, time")
print("def now0(): return time.time()\ndef load0(): logging.config.dictConfig(dict(version=1))")
print("def make0(): return collections.namedtuple(\"Row\", \"a\")")
for i in range(1, 500):
    print(*(f"def {f}{i}(): return {f}{i - 1}()" for f in ["now", "load", "make"]), sep="\n")
print("load499()\nlog = logging.getLogger(\"shop\")\nRow = make499()\nstart = now499()")
for i in range(2000):
    print(f"K{i} = {i} * 2\nL{i} = {i}")
print("print(now499() >= start, log.disabled, pickle.loads(pickle.dumps(Row(K1999))))")
' > measured.py
"$PROGRAM" measured.py measured_organized.py > /dev/null
test "$(python3 measured_organized.py)" = 'True False Row(a=3998)'
python3 -c 'import measured_organized as m; assert m.L1999 == 1999 and not hasattr(m, "K1999")'
