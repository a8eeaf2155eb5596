
1970072291 22021 42 2 4677
