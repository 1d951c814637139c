.clashes { flex-wrap: wrap; overflow-wrap: anywhere }
