"""Finds the pitches in a recording. A pitch is in cents above do, the C above concert A."""
import cmath
import math

from .recording import RATE

SILENCE = 0.001


def spectrum(samples):
    """The Fourier transform, for a length that's a power of two."""
    size = len(samples)
    if size == 1:
        return samples
    even, odd = spectrum(samples[0::2]), spectrum(samples[1::2])
    turned = [cmath.rect(1, -math.tau * k / size) * value for k, value in enumerate(odd)]
    return [a + b for a, b in zip(even, turned)] + [a - b for a, b in zip(even, turned)]


def taper(fraction):
    """A Blackman-Harris window, which keeps a loud tone from seeming to have neighbors."""
    terms = [0.35875, -0.48829, 0.14128, -0.01168]
    return sum(term * math.cos(k * math.tau * fraction) for k, term in enumerate(terms)) / terms[0]


def tones(samples, time, size=8192):
    """The (pitch, amplitude) of each tone that's audible just after `time`, loudest first."""
    start = round(time * RATE)
    window = [samples[start + i] * taper(i / size) for i in range(size)]
    levels = [math.log(abs(value) * 2 / size + 1e-12) for value in spectrum(window)[: size // 2]]
    found = []
    for k in range(1, len(levels) - 1):
        below, level, above = levels[k - 1 : k + 2]
        if below < level >= above and level > math.log(SILENCE):
            # The true peak is at the top of the parabola through these three.
            offset = (below - above) / (below - 2 * level + above) / 2
            hertz = (k + offset) * RATE / size
            amplitude = math.exp(level - (below - above) * offset / 4)
            found.append((1200 * math.log2(hertz / 440) - 300, amplitude))
    return sorted(found, key=lambda tone: -tone[1])


def loudness(samples, start, end):
    return max(map(abs, samples[round(start * RATE) : round(end * RATE)]))


def onset(samples):
    """The time of the first sound."""
    return next(i for i, sample in enumerate(samples) if abs(sample) > SILENCE) / RATE


def phrases(samples):
    """Splits a recording at its silences, and follows the loudest pitch through each part."""
    size, found = 2048, [[]]
    for start in range(0, len(samples) - size, size // 2):
        heard = tones(samples, start / RATE, size)
        if heard and heard[0][1] > 10 * SILENCE:
            found[-1].append(heard[0][0])
        elif found[-1]:
            found.append([])
    return [phrase for phrase in found if phrase]
