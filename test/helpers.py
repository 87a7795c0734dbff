# What the scripts share. It doesn't begin with #!, so it isn't run as one of them.


# The spec, in the slow and obvious way. Returns the first copies and the repeats, each in order.
def right_answers(records):
    seen, firsts, repeats = set(), [], []
    for record in records:
        (repeats if record in seen else firsts).append(record)
        seen.add(record)
    return firsts, repeats


# Returns the counts that --stats has printed, by name.
def parse_stats(stderr):
    lines = stderr.decode().splitlines()
    return {name: int(count) for name, count in (line.split(": ") for line in lines)}
