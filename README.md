# Photo Patch Order Writer

Orders and divides a photo's repairs so that none of them copies a scratch. See SPEC.md.
