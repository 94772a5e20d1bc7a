#!/bin/sh
large/run.sh large/fits.stet && large/run.sh large/fits.stet --no-avx512
