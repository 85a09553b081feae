.tale-header { flex-wrap: nowrap; align-items: start }
