#!/bin/sh
exec bench/run.sh million
