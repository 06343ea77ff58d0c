// A walk that sees each source once finds just what following every route would.
part of routes
