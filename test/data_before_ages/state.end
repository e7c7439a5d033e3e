
3868348198 9624 9 2 2691
