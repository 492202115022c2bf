#!/bin/sh
# Releases a wrapper that passes on the package's answers and refusals, and reads them from Python.
. test/setup.sh

start_importer package empty --name meter

cat > meter.stet <<'END'
pub module

import hvac/saturation {
  Answer, Blend, BlendRefusal, BlendShiftRefusal, Point, Refusal, ShiftRefusal, StateAnswer, Table,
}

pub type Pure { chart: Table }

export fn Pure.new(points: [Point]) -> Pure fails Refusal { Pure { chart: Table(points) } }

export fn Pure.superheat(self, pressure: F32, line: F32) -> Answer {
  @chart.superheat(pressure, line)
}

export fn Pure.shifted(self, offset: F32) -> Pure fails ShiftRefusal {
  Pure { chart: @chart.shifted(offset) }
}

pub type Mixed { blend: Blend }

export fn Mixed.new(bubble: [Point], dew: [Point]) -> Mixed fails BlendRefusal {
  Mixed { blend: Blend(bubble, dew) }
}

export fn Mixed.state(self, pressure: F32, line: F32) -> StateAnswer {
  @blend.state(pressure, line)
}

export fn Mixed.shifted(self, offset: F32) -> Mixed fails BlendShiftRefusal {
  Mixed { blend: @blend.shifted(offset) }
}
END

cat > host.py <<'END'
import math
import unittest

from stet_meter import *


def points(*pairs):
    return [Point(pressure=pressure, temperature=temperature) for pressure, temperature in pairs]


SOUND = points((142, -5), (191.5, 0), (248.4, 5))
TOO_CLOSE = points((2015.5, 70), (2016.4, 71))


class Wrapper(unittest.TestCase):
    def refusal_of(self, call, *arguments):
        with self.assertRaises(Failed) as caught:
            call(*arguments)
        return caught.exception

    def assert_merged(self, refusal):
        match refusal:
            case Refusal.flawed([Flaw.merged(Quantity.pressure, low, high)]):
                self.assertEqual((low.index, high.index), (0, 1))
                self.assertAlmostEqual(low.value, 2015.5, delta=0.001)
                self.assertAlmostEqual(high.value, 2016.4, delta=0.001)
            case _:
                self.fail(repr(refusal))

    def test_answers(self):
        match Pure(SOUND).superheat(200, 8):
            case Answer.in_range(degrees):
                self.assertAlmostEqual(degrees, 7.253, delta=0.001)
            case other:
                self.fail(repr(other))
        self.assertEqual(Pure(SOUND).superheat(300, 8), Answer.above_range)
        self.assertEqual(Mixed(SOUND, SOUND).state(200, 8), StateAnswer.in_range(State.vapor))

    def test_a_refused_table(self):
        refusal = self.refusal_of(Pure, TOO_CLOSE)
        self.assert_merged(refusal)
        self.assertEqual(
            str(refusal), "the pressures of points 0 and 1 (2015.5 and 2016.4) both round to 2016"
        )

    def test_a_refused_blend(self):
        match self.refusal_of(Mixed, TOO_CLOSE, TOO_CLOSE):
            case BlendRefusal.bad_lists(bubble, dew):
                self.assert_merged(bubble)
                self.assert_merged(dew)
            case other:
                self.fail(repr(other))

    def test_ranges_that_share_nothing(self):
        refusal = self.refusal_of(Mixed, points((1, 0), (2, 1)), points((3, 0), (4, 1)))
        ranges = PressureRange(low=1, high=2), PressureRange(low=3, high=4)
        self.assertEqual(refusal, BlendRefusal.no_shared_range(*ranges))

    def test_an_infinite_offset(self):
        refusal = self.refusal_of(Pure(SOUND).shifted, math.inf)
        self.assertEqual(refusal, ShiftRefusal.offset_not_finite)
        refusal = self.refusal_of(Mixed(SOUND, SOUND).shifted, math.inf)
        self.assertEqual(refusal, BlendShiftRefusal.offset_not_finite)

    def test_a_shift_that_crosses_the_curves(self):
        bubble = points((50, 20), (80, 40), (120, 60))
        dew = points((50, 20), (65, 30), (80, 40), (120, 60))
        match self.refusal_of(Mixed(bubble, dew).shifted, 2.6):
            case BlendShiftRefusal.bad_points(BlendRefusal.curves_cross([crossing])):
                self.assertEqual((crossing.curve, crossing.index), (Curve.dew, 1))
                self.assertAlmostEqual(crossing.point.pressure, 67.6, delta=0.001)
            case other:
                self.fail(repr(other))


unittest.main()
END

stet release meter.stet --lib python -o dist
python3 -m zipfile -e dist/*.whl site-packages
PYTHONPATH=site-packages python3 -B host.py
