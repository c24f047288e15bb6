.console { max-width: 1680px; margin: 0 auto; padding: 0 16px 24px }
