"""Sends many requests at once, and times them."""
import multiprocessing
import time
from concurrent.futures import ThreadPoolExecutor


def timed(label, work):
    began = time.monotonic()
    result = work()
    print(f"{label}: {time.monotonic() - began:.2f} s", flush=True)
    return result


def for_each(items, work, threads=8):
    with ThreadPoolExecutor(threads) as pool:
        return list(pool.map(work, items))


def repeat_in_processes(count, work):
    """For more requests than one Python process can send in good time. Three share `count`."""
    assert count % 3 == 0
    fork = multiprocessing.get_context("fork")
    processes = [fork.Process(target=for_each, args=(range(count // 3), work, 16)) for _ in range(3)]
    for process in processes:
        process.start()
    for process in processes:
        process.join()
    assert all(process.exitcode == 0 for process in processes)
