start
███████ ██ █  ███████
█     █  █    █     █    ███████ ██    ███████
█ ███ █    ██ █ ███ █    █     █ █ █ █ █     █
█ ███ █ █ █ █ █ ███ █    █ ███ █ █ █   █ ███ █
█ ███ █ █████ █ ███ █    █ ███ █  █    █ ███ █
█     █ █ █ █ █     █    █ ███ █ █   █ █ ███ █
███████ █ █ █ ███████    █     █   ███ █     █
        ███              ███████ █ █ █ ███████
█   █ ███ █ ██████  █             ████
        █   █ ███ ███    █  ███████  ██  █ ███
█   ████ █  █████  █       █     ███ █ ██  █ █
  █    █ █ ██             ██   █  █    ██  ███
█████ █  █ █ ███ ████      █     ████    █ █
        █████  ██   █     █ █ ██  █   ████ ███
███████ █  █  ███  █             █  ██  ██   █
█     █      █████       ███████ █   ███████
█ ███ █ ██  ███ █  █     █     █ ██████ █  █ █
█ ███ █     █████ ███    █ ███ █ ██ ██ █  █
█ ███ █     ██ ███       █ ███ █ █████  █ ██
█     █  █ ██    █       █ ███ █  ██   ███████
███████ █ ██  █  █  █    █     █   █  ███  ███
                         ███████ █  █   ███
done
