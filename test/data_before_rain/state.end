
3985287253 594563 142 2 2760
