"""Sends many requests at once, and times them."""
import time
from concurrent.futures import ThreadPoolExecutor


def timed(label, work):
    began = time.monotonic()
    result = work()
    print(f"{label}: {time.monotonic() - began:.2f} s", flush=True)
    return result


def for_each(items, work, threads=8):
    with ThreadPoolExecutor(threads) as pool:
        return list(pool.map(work, items))
