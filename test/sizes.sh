#!/bin/sh
exec bench/run.sh sizes
