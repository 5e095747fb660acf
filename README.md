# roster

Divides a canal's weekly rotation (warabandi) among farms by acreage, as SPEC.md describes.
