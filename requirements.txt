# files: src/script_reader
