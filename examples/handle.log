# No function logs a handover. handle forgets to release the second row that it gets.
call handle
  call make_row
    new r1 Row row.c:20
  return
  release r1 handle.c:7
  free r1 row.c:30

  call make_row
    new r2 Row row.c:20
  return
return
