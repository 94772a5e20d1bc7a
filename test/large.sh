#!/bin/sh
large/run.sh large/main.stet && large/run.sh large/main.stet --no-avx512
