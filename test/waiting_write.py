#!/usr/bin/env python3
"""Ends a token while a write that it began is waiting for a lock, which a scene can't hold."""
from concurrent.futures import ThreadPoolExecutor
from service import call, count_waiting, holding, running_server, wait_for


def try_ending(cluster, end_token):
    def clusters_once_ended():
        end_token()
        return call("GET", "/clusters")

    token = call("PUT", "/accounts/eve", {"role": "platform"})["token"]
    with ThreadPoolExecutor() as threads:
        with holding("lock table cluster in share mode"):
            write = threads.submit(call, "PUT", f"/clusters/{cluster}", token=token)
            wait_for(lambda: count_waiting() == 1)
            ending = threads.submit(clusters_once_ended)
            wait_for(lambda: ending.done() or count_waiting() == 2)

        # The write had been let in, so it's saved, but not after the admin has their answer.
        write.result()
        assert call("GET", "/clusters") == ending.result(), "it was saved after its token had ended"


with running_server():
    try_ending("a", lambda: call("DELETE", "/accounts/eve", status=204))
    try_ending("b", lambda: call("PUT", "/accounts/eve", {"role": "platform"}))
    try_ending("c", lambda: call("PUT", "/accounts/eve", {"role": "finance"}))
