#!/bin/sh
large/run.sh large/speed.stet
