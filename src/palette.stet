// The screen's colors. Each thing that they show is also shown by a word or a shape.
import extra/tui { Color, Style }
import ./analysis { Analysis }

pub const muted = Style { dim: true }
pub const strong = Style { bold: true }
pub const warning = Style { color: :red, bold: true }

// These can be read on both dark and light backgrounds. None is red, which is for warnings.
const service_colors: [u8; 12] = [39, 208, 71, 170, 178, 37, 99, 211, 106, 137, 67, 245]

// The colors only repeat after the services with the largest shares have had one each.
pub fn color_of(analysis: Analysis, service: Str) -> Color {
  :numbered(service_colors[analysis.service_ranks[service] % service_colors.size])
}
