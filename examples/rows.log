# An extension loads three rows. row_check returns early on an empty row, and forgets its release.
call load_rows
  new table Table load.c:10
  root rows table load.c:11

  call row_new
    new r1 Row row.c:20
    handover r1 to caller row.c:24
  return
  call row_check
    retain r1 row.c:41
  return
  store table 0 r1 load.c:16

  call row_new
    new r2 Row row.c:20
    handover r2 to caller row.c:24
  return
  call row_check
    retain r2 row.c:41
    release r2 row.c:58
  return
  store table 1 r2 load.c:16

  call row_new
    new r3 Row row.c:20
    handover r3 to caller row.c:24
  return
  call row_check
    retain r3 row.c:41
  return
  store table 2 r3 load.c:16
return
checkpoint loaded
