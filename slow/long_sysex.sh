#!/bin/sh
# The longest SysEx that one F0 event holds is written, and one byte more is refused. It takes 4 GB of
# memory, so the gate leaves it out. Run it in an empty folder, with the built program in PROGRAM.
set -eu

ones() { head -c "$1" /dev/zero | tr '\0' '\1'; }
header='MThd\0\0\0\6\0\0\0\1\141\250MTrk'
longest='\0\360\377\377\377\177'

{
  printf "$header"'\20\0\0\20\0\377\121\3\7\241\40'"$longest"
  ones 268435454
  printf '\367\0\377\57\0'
} > fits.mid
"$PROGRAM" fits.mid -o same.mid > /dev/null
cmp fits.mid same.mid

{
  printf "$header"'\20\0\0\11'"$longest"
  ones 268435455
  printf '\0\367\1\367'
} > over.mid
code=0
"$PROGRAM" over.mid -o never.mid 2> errors || code=$?
[ $code = 2 ]
grep -q 'SysEx that ends at 0 ms is too long' errors
[ ! -e never.mid ]
