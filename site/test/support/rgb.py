"""Compares colours, each of which is three numbers from 0 to 1."""
import colorsys


def luminance(rgb):
    linear = [c / 12.92 if c <= 0.04045 else ((c + 0.055) / 1.055) ** 2.4 for c in rgb]
    return 0.2126 * linear[0] + 0.7152 * linear[1] + 0.0722 * linear[2]


def contrast(one, other):
    darker, lighter = sorted([luminance(one), luminance(other)])
    return (lighter + 0.05) / (darker + 0.05)


def are_alike(one, other):
    return max(abs(a - b) for a, b in zip(one, other)) < 0.1


def hue_name(rgb):
    hue, saturation, _ = colorsys.rgb_to_hsv(*rgb)
    names = [(20, "red"), (65, "yellow"), (180, "green"), (240, "blue"), (340, "purple")]
    return "grey" if saturation < 0.3 else next((n for end, n in names if 360 * hue < end), "red")
