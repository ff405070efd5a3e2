call load
  new r1 Row load.c:10
  root current r1 load.c:11
  call check
    retain r1 check.c:41
  return
return
